// A node's part in a round of collection.
//
// A round marks a snapshot of the cluster: each node's handles and fields as it joined the round,
// and the mail that was sent before its sender joined and received after its receiver did. Every
// message carries its sender's round, and a node joins before it reads one from a later round, so
// the snapshot is consistent. Whatever the application can reach afterward is in the snapshot or is
// new. So later mail isn't marked from or waited for, and can't keep the round from ending. The
// same goes for moves, which are mail too.

part of node

// The node that begins each round and gathers its report.
pub const coordinator = 0

pub type Phase = idle | marking | sweeping

// Whether some node hasn't finished the last round, as far as the coordinator knows.
pub fn Node.is_collecting(self) -> Bool {
  require @id == coordinator

  @phase != :idle or @reports_due > 0
}

pub fn Node.begin_round(edit self) {
  require @id == coordinator, not @is_collecting()
  claim @round == old @round + 1

  @join_round()
  @reports_due = @node_count - 1
  @broadcast(:begin)
  @token = Token.new(@node_count)
}

// The latest round's report, or none until that round has ended.
pub fn Node.report(self) -> Report? {
  require @id == coordinator

  if @round == 0 or @is_collecting() { none } else { @tally }
}

// Whether `work` would get anywhere. If not, the node is waiting for a packet or the next round.
pub fn Node.has_work(self) -> Bool {
  match @phase {
    :idle => false
    // The application can shade objects after the token has left. They have to wait, since the
    // token wouldn't know to come back. That only happens when an object that's in use here is
    // still white, so the message that will mark it reopens the ledger.
    :marking => @ledger.is_open() and (@has_scanning() or @can_pass_token())
    :sweeping => true
  }
}

// Does a slice of the round. The budget is about how many handles, objects and fields to look at.
pub fn Node.work(edit self, budget: Size) {
  // It follows no more references than its budget, and frees no more objects.
  claim Marker.shade.calls.size <= budget
  claim (old self).object_count() - @object_count() <= budget

  if not @has_work() { return }
  if @phase == :marking { return @mark(budget) }
  @sweep(budget)
  if @marker.is_swept() { @finish_round() }
}

fn Node.join_round(edit self) {
  claim if old @phase == :idle { @has_just_joined(old self) }

  @round += 1
  @phase = :marking
  @marker.begin(@arena)  // allow(slow-guard): it looks at each peer once a round
  @roots_left = @handles.entry_count()
  @ledger = replace(edit @next_ledger, Ledger.new(@node_count))
  @tally = Report {}
  @net_departures = 0
}

fn Node.has_scanning(self) -> Bool { @roots_left > 0 or @marker.has_grey() }

fn Node.can_pass_token(self) -> Bool {
  @token is some(token) and not @has_scanning() and not token.awaits_message(@id, @ledger)
}

fn Node.mark(edit self, budget: Size) {
  proved require @phase == :marking and @ledger.received > 0
  claim (old @outgoing).is_prefix_of(@outgoing) and @step_from(old self, none).keeps_protocol()
  claim @step_from(old self, none).marks_soundly()

  root_count = @shade_roots(budget)
  @marker.scan(@arena, budget - root_count)
  spec scanned = self
  @send_what_is_ready()
  proof scanning_then_sending(old self, scanned, self)
}

fn Node.send_what_is_ready(edit self) {
  proved require @phase == :marking and @ledger.received > 0
  claim (old @outgoing).is_prefix_of(@outgoing) and @step_from(old self, none).keeps_protocol()
  claim @has_only_sent(old self)

  // A batch that isn't full waits for the token. Sending it whenever the node ran out of work would
  // answer each small batch with several smaller ones.
  if @can_pass_token() {
    @send_batches(smallest: 1)
    spec batched = self
    @send_notes()
    spec flushed = self
    proof batching_twice(old self, batched, flushed)
    @pass_token()  // allow(slow-guard): it looks at each peer, as the token's visit does
    proof flushing_then_passing(
      flushed.step_from(old self, none),
      @step_from(flushed, none),
      @step_from(old self, none),
    )
  } else {
    @send_batches(smallest: @batch_size)
  }
}

// Shades what the handles refer to, and returns how much of the budget it spent.
//
// It goes by runs of neighboring entries, so that it searches once for each gap that released
// handles have left, and not once for each handle. The runs are taken downward, since `roots_left`
// counts down to 0. Each is read upward, which is usually the order that its objects lie in memory.
// Any order would be safe, but another would put different references in each batch.
fn Node.shade_roots(edit self, budget: Size) -> Size {
  claim @has_marked_on(old self)
  claim Marker.shade.calls.size <= result <= budget

  var spent: Size = 0
  loop {
    invariant @has_marked_on(old self) and Marker.shade.calls.size <= spent <= budget

    run = @handles.next_run(below: @roots_left, limit: budget - spent)
    @shade_run(run)
    if run.size() == 0 { return spent }
    spent += run.size()
  }
}

// Even an empty run takes `roots_left` past the gap above it.
fn Node.shade_run(edit self, run: IndexRun) {
  proved require run.start <= run.end <= @roots_left
  proved require every target: Address { not @handles.has_between(run.end, @roots_left, target) }
  claim @has_marked_on(old self)

  for index in run.start..run.end {
    invariant @marker.follows(old @marker) and @marker.fits(@arena)
    invariant @handles.has_entries_of(old @handles)
    invariant every group: Group {
      @marker.will_miss(@arena, group)
        == ((old @marker).will_miss(@arena, group) and every target: Address {
          if group.has(target) { not @handles.has_between(run.start, index, target) }
        })
    }

    spec before = @marker
    root = @handles.visit(index)
    @marker.shade(root)
    proof marker.shading(before, @marker, @arena, [root])
  }

  @roots_left = run.start
}

fn Node.send_batches(edit self, smallest: BatchSize) {
  claim @has_sent_batches(old self) and @has_emptied_outboxes(old self)
  claim @marker.has_outboxes_below(smallest, @node_count)

  for to in 0..@node_count {
    invariant @marker.has_outboxes_below(smallest, to)
    invariant @has_sent_batches(old self) and @has_emptied_outboxes(old self)

    while @marker.waiting_for(to) >= smallest {
      invariant @marker.has_outboxes_below(smallest, to)
      invariant @has_sent_batches(old self) and @has_emptied_outboxes(old self)

      slots = @marker.take_batch(to, @batch_size)
      @post_batch(to, slots.size, :batch(slots))
    }
  }
}

fn Node.send_notes(edit self) {
  claim @has_sent_batches(old self) and @has_emptied_outboxes(old self)
  claim not @marker.has_notes()

  @marker.sort_notes()
  while @marker.has_notes() {
    spec before = self
    @send_next_notes()
    proof batching_twice(old self, before, self)
  }
}

fn Node.send_next_notes(edit self) {
  claim @has_sent_batches(old self) and @has_emptied_outboxes(old self)

  (to, notes) = @marker.take_notes(@batch_size)
  @post_batch(to, notes.slots.size, :notes(notes))
}

inline fn Node.post_batch(edit self, to: Size, reference_count: Size, take content: Content) {
  @ledger.count_sent(to)
  @tally.batches += 1
  @tally.references += reference_count
  @tally.bytes += @post(to, content)
}

fn Node.pass_token(edit self) {
  require @roots_left == 0, @marker.is_finished()
  proved require @is_settled()
  proved require @phase == :marking and @ledger.received > 0
  claim (old @outgoing).is_prefix_of(@outgoing) and @step_from(old self, none).keeps_protocol()
  claim @step_from(old self, none).gives_up_token()
  claim every packet in @step_from(old self, none).sent {
    packet.message().content is :token(_) | :sweep
  }

  var token = @token.take() else panic("only the token's holder passes it")
  token.visit(@id, edit @ledger)
  if token.next_stop(@id) is some(next) {
    @tally.token_hops += 1
    @tally.bytes += @post(next, :token(token))
  } else {
    @broadcast(:sweep)
    @phase = :sweeping
  }
}

fn Node.broadcast(edit self, content: Content) {
  claim @has_sent_only(old self, content)

  for to in 0..@node_count {
    if to == @id { continue }
    @tally.control_messages += 1
    @tally.bytes += @post(to, content)
  }
}

fn Node.sweep(edit self, budget: Size) {
  proved require @phase == :sweeping
  claim (old @outgoing).is_prefix_of(@outgoing) and @step_from(old self, none).keeps_protocol()
  claim @step_from(old self, none).marks_soundly()
  claim @step_from(old self, none).tallies_objects()
  claim @arena.keeps_objects_of(old @arena)
    and (old self).object_count() - @object_count() <= budget

  @tally.freed += @marker.sweep(edit @arena, edit @mail_log, budget)
  prove @step_from(old self, none).invents_nothing() and @step_from(old self, none).logs_mail()
}

// Ends this node's part in the round, and sends the coordinator its share of the report.
fn Node.finish_round(edit self) {
  proved require @phase == :sweeping and @marker.is_swept() and @marker.is_finished()
  claim (old @outgoing).is_prefix_of(@outgoing) and @step_from(old self, none).keeps_protocol()
  claim @step_from(old self, none).marks_soundly()
  claim @step_from(old self, none).tallies_objects()
  claim @arena.has_same_objects_as(old @arena)
  claim every group: Group {
    (if (old self).avoids(group) { @avoids(group) })
      and every packet in @step_from(old self, none).sent { packet.avoids(group) }
  }

  @phase = :idle
  @arena.free_former_guest_slots()
  @arena.shrink_guests()
  @tally.kept += @kept_count()
  if @id != coordinator { _ = @post(coordinator, :swept(@tally)) }
  prove every packet in @step_from(old self, none).sent { packet.is_share() }
  prove every object: Address { times_mailed(@step_from(old self, none).sent, object) == 0 }
  prove every source: Address {
    every target: Address {
      if @has_link(source, target) { @has_object(source) and (old self).has_link(source, target) }
    }
  }
}

// An object counts as kept on the first node to have it in the round, wherever it goes afterward.
// So it counts just once, and no message has to say where.
fn Node.kept_count(self) -> Int { @arena.object_count + @net_departures }
