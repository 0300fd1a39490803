// The words for the parts of a call that moves objects or passes mail on. Unlike the rules in
// marking.stet, they carry through a loop.

part of node

// Whether marking will reach no less than it would have, and has sent nothing meanwhile.
spec fn Node.still_marks(self, before: Node<T>) -> Bool {
  @marker.follows(before.marker) and every group: Group {
    if @will_miss(group) { before.will_miss(group) }
  }
}

spec fn Node.has_same_natives(self, before: Node<T>) -> Bool {
  every slot: u32 { @arena.owns(slot) == before.arena.owns(slot) }
}

// Whether the object lives here, and refers to the same objects as the traveler does.
spec fn Node.matches(self, traveler: Traveler) -> Bool {
  @has_object(traveler.address) and every target: Address {
    @has_link(traveler.address, target) == (target != nowhere and traveler.fields.has(target))
  }
}

// Whether just these objects have left, and have taken their references with them.
spec fn Node.has_packed(self, before: Node<T>, travelers: [Traveler]) -> Bool {
  @still_marks(before)
    and @has_same_natives(before)
    and @arena.keeps_objects_of(before.arena)
    and (every object: Address {
      Int(before.has_object(object)) == Int(@has_object(object)) + copies_among(travelers, object)
    })
    and @object_count() == before.object_count() - travelers.size
    and (every traveler in travelers { before.matches(traveler) })
    and (if before.is_settled() and before.holds_no_white() { @is_settled() })
    and every group: Group {
      if before.is_clear_of(group) { @is_clear_of(group) and all_avoid(travelers, group) }
    }
}

// Whether just these objects have come to live here.
spec fn Node.has_unpacked(self, before: Node<T>, travelers: [Traveler]) -> Bool {
  @still_marks(before)
    and @has_same_natives(before)
    and @arena.keeps_objects_of(before.arena)
    and (every object: Address {
      Int(@has_object(object)) == Int(before.has_object(object)) + copies_among(travelers, object)
    })
    and @object_count() == before.object_count() + travelers.size
    and (every traveler in travelers { @matches(traveler) })
    and every group: Group {
      if before.is_clear_of(group) and all_avoid(travelers, group) { @is_clear_of(group) }
    }
}

// Whether the node has only sent letters, with no objects in them, and has counted them.
spec fn Node.has_sent_letters(self, before: Node<T>) -> Bool {
  before.outgoing.is_prefix_of(@outgoing)
    and @next_ledger.received == before.next_ledger.received
    and (every to: Int { @letters_taken(to) == before.letters_taken(to) })
    and @has_logged_letters(before)
    and every at in before.outgoing.size..@outgoing.size {
      @outgoing[at].is_bare_letter(@round) and @outgoing[at].to < @node_count
    }
}

// The letters that have been counted, and aren't among the outgoing packets.
spec fn Node.letters_taken(self, to: Int) -> Int {
  @sent_in(@round + 1, to) - awaited_count(@outgoing, @round + 1, to)
}

// Whether each native in the new letters is exported, or else is counted and is only sent home.
spec fn Node.has_logged_letters(self, before: Node<T>) -> Bool {
  every slot: u32 {
    if not @has_exported(slot) {
      not before.has_exported(slot)
        and @returning_taken(slot) == before.returning_taken(slot)
        and every at in before.outgoing.size..@outgoing.size {
          @outgoing[at].keeps_home(Address { node: @id, slot })
        }
    }
  }
}

// The references to a native that have been counted, and aren't among the outgoing packets.
spec fn Node.returning_taken(self, slot: u32) -> Int {
  @returning_count(slot) - times_mailed(@outgoing, Address { node: @id, slot })
}

spec fn Packet.is_bare_letter(self, round: Int) -> Bool {
  @message().round == round
    and @message().content is :mail(letter)
    and letter.errand is not :move(_)
}

// Whether the node has only delivered, held or passed on mail, whose references it had or was
// given.
spec fn Node.has_routed(self, before: Node<T>, given: [Address]) -> Bool {
  @has_sent_letters(before)
    and @still_marks(before)
    and @keeps_handles_of(before)
    and before.inbox.items().is_prefix_of(@inbox.items())
    and (if before.is_settled() { @is_settled() })
    and every group: Group {
      if before.is_clear_of(group) and group.has_none_of(given) {
        @is_clear_of(group)
          and every at in before.outgoing.size..@outgoing.size { @outgoing[at].avoids(group) }
      }
    }
}

// Whether the only new mail is this letter.
spec fn Node.has_delivered(self, before: Node<T>, letter: Letter) -> Bool {
  @inbox.items().last() is some(mail)
    and @inbox.items() == before.inbox.items() + [mail]
    and @stands_for(mail, letter)
}

// What a letter's arrival does for the application.
spec fn Node.has_run_errand(self, before: Node<T>, letter: Letter) -> Bool {
  @keeps_handles_of(before) and @arena.keeps_objects_of(before.arena) and match letter.errand {
    :plain => @has_delivered(before, letter) and @outgoing == before.outgoing
    // Mail that was waiting for the objects may follow.
    :move(travelers) => before.inbox.items().is_prefix_of(@inbox.items())
      and @inbox.items().get(before.inbox.items().size) is some(mail)
      and @stands_for(mail, letter)
      and every traveler in travelers { @matches(traveler) }
    :to_object(_) => if letter.references.first() is some(object) and @has_object(object) {
      @has_delivered(before, letter)
    } else {
      identical(@inbox, before.inbox)
    }
    :announce(_) => true
  }
}

spec fn letter_avoids(letter: Letter, group: Group) -> Bool {
  group.has_none_of(letter.references) and all_avoid(travelers_in(letter), group)
}

// Whether the node has logged and counted a letter, and has shaded it if the round waited for it.
spec fn Node.has_recorded(self, before: Node<T>, letter: Letter, is_awaited: Bool) -> Bool {
  @ledger.received == before.ledger.received + Int(is_awaited)
    and @next_ledger.received == before.next_ledger.received + Int(not is_awaited)
    and @ledger.sent == before.ledger.sent
    and @next_ledger.sent == before.next_ledger.sent
    and @still_marks(before)
    and @mail_log.has_received(before.mail_log, letter.references)
    and (is_awaited or identical(@marker, before.marker))
    and every group: Group {
      (if is_awaited and @will_miss(group) { letter_avoids(letter, group) })
        and if before.is_clear_of(group) and letter_avoids(letter, group) { @is_clear_of(group) }
    }
}

// Whether the node has taken in a letter's objects, and routed mail.
spec fn Node.has_opened(self, before: Node<T>, letter: Letter) -> Bool {
  @has_sent_letters(before)
    and @still_marks(before)
    and @has_same_natives(before)
    and (if before.is_settled() { @is_settled() })
    and (every object: Address {
      Int(@has_object(object))
        == Int(before.has_object(object)) + copies_among(travelers_in(letter), object)
    })
    and every group: Group {
      if before.is_clear_of(group) and letter_avoids(letter, group) {
        @is_clear_of(group)
          and every at in before.outgoing.size..@outgoing.size { @outgoing[at].avoids(group) }
      }
    }
}

spec fn Step.only_sends_letters(self) -> Bool {
  @counts_for(@after.round) and @counts_for(@after.round + 1) and every packet in @sent {
    packet.is_bare_letter(@after.round) and packet.to < @after.node_count
  }
}

proof fn recording_then_opening<T: Owned>(
  before: Node<T>,
  recorded: Node<T>,
  after: Node<T>,
  packet: Packet,
  letter: Letter,
) {
  round = packet.message().round

  require packet.message().content == :mail(letter)
  require round == before.round or (round + 1 == before.round and before.phase == :marking)
  require recorded.has_recorded(before, letter, round != before.round)
  require after.has_opened(recorded, letter)
  require identical(recorded, Node {
    ..before,
    marker: recorded.marker,
    mail_log: recorded.mail_log,
    ledger: recorded.ledger,
    next_ledger: recorded.next_ledger,
    tally: recorded.tally,
    net_departures: recorded.net_departures,
  })

  require after.id == recorded.id,
    after.node_count == recorded.node_count,
    after.round == recorded.round
  require after.phase == recorded.phase,
    after.token == recorded.token,
    after.ledger == recorded.ledger

  step = after.step_from(before, packet)
  claim step.only_sends_letters()
  claim step.marks_soundly()

  prove after.outgoing == before.outgoing + step.sent
  prove every each in step.sent {
    each.is_bare_letter(after.round) and each.to < after.node_count
  }

  prove every to: Int {
    awaited_count(after.outgoing, after.round + 1, to)
        == awaited_count(before.outgoing, after.round + 1, to)
          + awaited_count(step.sent, after.round + 1, to)
      and after.letters_taken(to) == recorded.letters_taken(to)
  }

  prove every group: Group { packet.avoids(group) == letter_avoids(letter, group) }
  prove every object: Address { copies_in(step.sent, object) == 0 }
  prove step.frees_only_white()
  prove step.invents_nothing()
  prove step.loses_nothing()
  prove step.batches_once()
  prove every object: Address {
    times_mailed(after.outgoing, object)
      == times_mailed(before.outgoing, object) + times_mailed(step.sent, object)
  }

  prove step.logs_mail()
}
