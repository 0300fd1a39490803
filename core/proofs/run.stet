// The induction over a whole run.

part of world

pub spec data Run { states: List<World>, transitions: List<Transition> }

pub spec fn Run.is_lawful(self) -> Bool {
  @states.size == @transitions.size + 1
    and @states[0].is_new()
    and every at, transition in @transitions { transition.leads(@states[at], @states[at + 1]) }
}

spec fn Run.counts_at(self, at: Int) -> Counts {
  require 0 <= at <= @transitions.size, @states.size > 0
  decreases at

  if at == 0 {
    @states[0].first_counts()
  } else {
    @transitions[at - 1].next_counts(@counts_at(at - 1))
  }
}

spec fn Run.marks_at(self, at: Int) -> Marks {
  require 0 <= at <= @transitions.size
  decreases at

  if at == 0 { first_marks() } else { @transitions[at - 1].next_marks(@marks_at(at - 1)) }
}

proof fn sound_at(run: Run, at: Int) {
  require run.is_lawful(), 0 <= at < run.states.size

  state = run.states[at]
  claim state.is_orderly()
    and state.is_counted(run.counts_at(at))
    and state.is_safe(run.marks_at(at))
    and state.has_no_duplicates()
    and state.matches_mail_logs(state.dead(run.marks_at(at)))

  decreases at

  if at == 0 {
    order_at_first(state)
    counted_at_first(state)
    private_at_first(state)
  } else {
    sound_at(run, at - 1)
    counts_are_kept(run.transitions[at - 1], run.counts_at(at - 1))
    nothing_is_duplicated(run.transitions[at - 1], run.marks_at(at - 1))
    safety_is_kept(run.transitions[at - 1], run.marks_at(at - 1))
    privacy_is_kept(run.transitions[at - 1], run.marks_at(at - 1))
  }
}

pub proof fn guarantees(run: Run) {
  require run.is_lawful()
  claim every at in 0..run.states.size { run.is_safe_at(at) } by { guarantees_at(run, at) }
  claim every start, state in run.states {
    every end in 0..run.states.size {
      every object: Address {
        if spans_round(run.states, start, end) and state.is_garbage(object) {
          any at in start..end { frees(run.states, at, object) }
        }
      }
    }
  } by {
    garbage_is_freed(run, start, end, object)
  }
}

spec fn Run.is_safe_at(self, at: Int) -> Bool {
  state = @states[at]
  state.token_has_cause()
    and state.has_no_duplicates()
    and (if any node in state.nodes { node.phase == :sweeping } { state.has_marking_ended() })
    and every object: Address {
      if frees(@states, at, object) or gives_up(@states, at, object) {
        not @states[at + 1].can_reach(object)
          and (@transitions[at].step.discards(object)
            or (not state.can_reach(object) and state.has_marking_ended()))
      }
    }
}

proof fn guarantees_at(run: Run, at: Int) {
  require run.is_lawful(), 0 <= at < run.states.size
  claim run.is_safe_at(at)

  state = run.states[at]
  sound_at(run, at)
  token_has_cause(state, run.counts_at(at))
  prove every object: Address {
    if frees(run.states, at, object) or gives_up(run.states, at, object) {
      not run.states[at + 1].can_reach(object)
        and (run.transitions[at].step.discards(object)
          or (not state.can_reach(object) and any node in state.nodes { node.phase == :sweeping }))
    }
  } by {
    only_garbage_is_freed(run.transitions[at], run.marks_at(at), object)
    sound_at(run, at + 1)
    freed_is_unreachable(run.transitions[at], run.marks_at(at), object)
  }
}
