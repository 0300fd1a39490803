// A node's part in a round of collection.
//
// A round marks a snapshot of the cluster: each node's handles and fields as it joined the round,
// and the mail that was sent before its sender joined and received after its receiver did. Every
// message carries its sender's round, and a node joins before it reads one from a later round, so
// the snapshot is consistent. Whatever the application can reach afterward is in the snapshot or is
// new. So later mail isn't marked from or waited for, and can't keep the round from ending. The
// same goes for moves, which are mail too.

part of node

// The node that begins each round and gathers its report.
pub const coordinator = 0

// No real round counts this high, and a damaged count above it could overflow when it's added to.
const largest_count = 1 << 55

pub type Phase = idle | marking | sweeping

// Whether some node hasn't finished the last round, as far as the coordinator knows.
pub fn Node.is_collecting(self) -> Bool {
  require @id == coordinator

  @phase != :idle or @reports_due > 0
}

pub fn Node.begin_round(edit self) {
  require @id == coordinator, not @is_collecting()
  claim @round == old @round + 1

  @join_round()
  @reports_due = @node_count - 1
  @broadcast(:begin)
  @token = Token.new(@node_count)
}

// The latest round's report, or none until that round has ended.
pub fn Node.report(self) -> Report? {
  require @id == coordinator

  if @round == 0 or @is_collecting() { none } else { @tally }
}

// Whether `work` would get anywhere. If not, the node is waiting for a packet or the next round.
pub fn Node.has_work(self) -> Bool {
  match @phase {
    :idle => false
    // The application can shade objects after the token has left. They have to wait, since the
    // token wouldn't know to come back. That only happens when an object that's in use here is
    // still white, so the message that will mark it reopens the ledger.
    :marking => @ledger.is_open() and (@has_scanning() or @can_pass_token())
    :sweeping => true
  }
}

// Does a slice of the round. The budget is about how many handles, objects and fields to look at.
pub fn Node.work(edit self, budget: Size) {
  // It follows no more references than its budget, and frees no more objects.
  claim Marker.shade.calls.size <= budget
  claim (old self).object_count() - @object_count() <= budget

  if not @has_work() { return }
  if @phase == :marking { return @mark(budget) }
  @sweep(budget)
  if @marker.is_swept() { @finish_round() }
}

// Whether a node that follows these rules could have sent this message to us now.
fn Node.expects(self, message: Message) -> Bool {
  is_current = message.round == @round
  is_next = message.round - 1 == @round and @phase == :idle and @id != coordinator
  is_marking = is_next or (is_current and @phase == :marking)
  match message.content {
    :mail(letter) => (is_next or is_current or (message.round == @round - 1 and @phase == :marking))
      and @expects_errand(letter)
    // Nothing waits for this one, so it can be any number of rounds late.
    :begin => is_next or message.round <= @round
    :batch(_) => is_marking
    :notes(notes) => is_marking
      and (notes.topic == :in_use or notes.slots.all(slot => @can_be_hosted(slot, message.round)))
    :token(token) => is_marking and @token is none and @is_plausible(token)
    :sweep => is_current and @phase == :marking and not @ledger.is_open() and @marker.is_finished()
    :swept(share) =>
      is_current and @reports_due > 0 and report.sum(@tally) + report.sum(share) <= largest_count
  }
}

fn Node.can_be_hosted(self, slot: u32, round: Size) -> Bool {
  if not @mail_log.is_exported(slot) { return false }
  if round == @round { @marker.can_be_hosted(slot) } else { @arena.is_absent(slot) }
}

fn Node.is_plausible(self, token: Token) -> Bool {
  token.due[@id] > 0 and token.due.all(count => -largest_count <= count <= largest_count)
}

fn Node.join_round(edit self) {
  claim if old @phase == :idle { @has_just_joined(old self) }

  @round += 1
  @phase = :marking
  @marker.begin(@arena)  // allow(slow-guard): it looks at each peer once a round
  @roots_left = @handles.entry_count()
  @ledger = replace(edit @next_ledger, Ledger.new(@node_count))
  @tally = Report {}
  @net_departures = 0
}

fn Node.mark_from_mail(edit self, round: Size, letter: Letter) {
  claim @has_marked_from(old self, letter, is_awaited: round != @round)
  claim @net_departures
    == old @net_departures - if round == @round { travelers_in(letter).size } else { 0 }

  @mail_log.record_received(letter.references)
  if round == @round {
    @next_ledger.count_received()
    if letter.errand is :move(travelers) { @net_departures -= travelers.size }
    return
  }

  @ledger.count_received()
  @tally.mail_awaited += 1
  references = all_references(letter)
  @marker.shade_all(references)
  proof marker.shading(old @marker, @marker, @arena, references)
}

fn Node.accept_batch(edit self, slots: [u32]) {
  spec targets = slots.map(slot => Address { node: old @id, slot })

  claim @marker.follows(old @marker) and @ledger.received == old @ledger.received + 1
  claim every slot in slots { @has_reached(Address { node: @id, slot }) }
  claim every group: Group {
    @will_miss(group)
      == ((old self).will_miss(group)
        and every slot in slots { not group.has(Address { node: @id, slot }) })
  }

  @ledger.count_received()
  for slot in slots { @marker.shade_local(slot) }

  proof marker.shading(old @marker, @marker, @arena, targets)
}

fn Node.accept_notes(edit self, notes: Notes) {
  proved require if notes.topic == :hosted {
    every slot in notes.slots { @marker.can_be_hosted(slot) and @has_exported(slot) }
  }

  claim @ledger.received == old @ledger.received + 1 and @ledger.sent == old @ledger.sent
  claim @marker.has_sent_like(old @marker) and @remembers(old self) and @spares_as_much(old self)
  claim every slot in notes.slots {
    @has_heard(notes.from, Note { topic: notes.topic, to: @id, slot })
  }

  claim every group: Group {
    is_named = notes.topic == :in_use
      and any slot in notes.slots { group.has(Address { node: notes.from, slot }) }
    @will_miss(group) == ((old self).will_miss(group) and not is_named) and every object: Address {
      if group.has(object) and not is_named { @is_white(object) == (old self).is_white(object) }
    }
  }

  @ledger.count_received()
  match notes.topic {
    :hosted => {
      @marker.add_host(notes.slots, notes.from)
      proof marker.marked_alike(@marker, old @marker, @arena)
    }
    :in_use => {
      targets = notes.slots.map(slot => Address { node: notes.from, slot })
      @marker.shade_all(targets)
      proof marker.shading(old @marker, @marker, @arena, targets)
    }
  }
}

fn Node.has_scanning(self) -> Bool { @roots_left > 0 or @marker.has_grey() }

fn Node.can_pass_token(self) -> Bool {
  @token is some(token) and not @has_scanning() and not token.awaits_message(@id, @ledger)
}

fn Node.mark(edit self, budget: Size) {
  proved require @phase == :marking and @ledger.received > 0
  claim (old @outgoing).is_prefix_of(@outgoing) and @step_from(old self, none).keeps_protocol()
  claim @step_from(old self, none).marks_soundly()

  root_count = @shade_roots(budget)
  @marker.scan(@arena, budget - root_count)
  spec scanned = self
  @send_what_is_ready()
  proof scanning_then_sending(old self, scanned, self)
}

fn Node.send_what_is_ready(edit self) {
  proved require @phase == :marking and @ledger.received > 0
  claim (old @outgoing).is_prefix_of(@outgoing) and @step_from(old self, none).keeps_protocol()
  claim @has_only_sent(old self)

  // A batch that isn't full waits for the token. Sending it whenever the node ran out of work would
  // answer each small batch with several smaller ones.
  if @can_pass_token() {
    @send_batches(smallest: 1)
    spec batched = self
    @send_notes()
    spec flushed = self
    proof batching_twice(old self, batched, flushed)
    @pass_token()  // allow(slow-guard): it looks at each peer, as the token's visit does
    proof flushing_then_passing(
      flushed.step_from(old self, none),
      @step_from(flushed, none),
      @step_from(old self, none),
    )
  } else {
    @send_batches(smallest: @batch_size)
  }
}

// Returns how much of the budget it spent.
fn Node.shade_roots(edit self, budget: Size) -> Size {
  claim @has_marked_on(old self)
  claim Marker.shade.calls.size <= result <= budget

  var spent: Size = 0
  loop {
    invariant @has_marked_on(old self) and Marker.shade.calls.size <= spent <= budget

    (end, count) = @handles.last_run(@roots_left, limit: budget - spent)
    @roots_left = end
    if count == 0 { return spent }
    @shade_next_roots(count)
    spent += count
  }
}

fn Node.shade_next_roots(edit self, count: Size) {
  claim @has_marked_on(old self)

  for index in @roots_left - count..@roots_left {
    invariant @marker.follows(old @marker) and @marker.fits(@arena)
    invariant @handles.has_entries_of(old @handles)
    invariant every group: Group {
      @marker.will_miss(@arena, group)
        == ((old @marker).will_miss(@arena, group) and every target: Address {
          if group.has(target) { not @handles.has_between(@roots_left - count, index, target) }
        })
    }

    spec before = @marker
    root = @handles.visit(index)
    @marker.shade(root)
    proof marker.shading(before, @marker, @arena, [root])
  }

  @roots_left -= count
}

fn Node.send_batches(edit self, smallest: BatchSize) {
  claim @has_sent_batches(old self) and @has_emptied_outboxes(old self)
  claim @marker.has_outboxes_below(smallest, @node_count)

  for to in 0..@node_count {
    invariant @marker.has_outboxes_below(smallest, to)
    invariant @has_sent_batches(old self) and @has_emptied_outboxes(old self)

    while @marker.waiting_for(to) >= smallest {
      invariant @marker.has_outboxes_below(smallest, to)
      invariant @has_sent_batches(old self) and @has_emptied_outboxes(old self)

      slots = @marker.take_batch(to, @batch_size)
      @post_batch(to, slots.size, :batch(slots))
    }
  }
}

fn Node.send_notes(edit self) {
  claim @has_sent_batches(old self) and @has_emptied_outboxes(old self)
  claim not @marker.has_notes()

  @marker.sort_notes()
  while @marker.has_notes() {
    spec before = self
    @send_next_notes()
    proof batching_twice(old self, before, self)
  }
}

fn Node.send_next_notes(edit self) {
  claim @has_sent_batches(old self) and @has_emptied_outboxes(old self)

  (to, notes) = @marker.take_notes(@batch_size)
  @post_batch(to, notes.slots.size, :notes(notes))
}

inline fn Node.post_batch(edit self, to: Size, reference_count: Size, take content: Content) {
  @ledger.count_sent(to)
  @tally.batches += 1
  @tally.references += reference_count
  @tally.bytes += @post(to, content)
}

fn Node.pass_token(edit self) {
  require @roots_left == 0, @marker.is_finished()
  proved require @is_settled()
  proved require @phase == :marking and @ledger.received > 0
  claim (old @outgoing).is_prefix_of(@outgoing) and @step_from(old self, none).keeps_protocol()
  claim @step_from(old self, none).gives_up_token()
  claim every packet in @step_from(old self, none).sent {
    packet.message().content is :token(_) | :sweep
  }

  var token = @token.take() else panic("only the token's holder passes it")
  token.visit(@id, edit @ledger)
  if token.next_stop(@id) is some(next) {
    @tally.token_hops += 1
    @tally.bytes += @post(next, :token(token))
  } else {
    @broadcast(:sweep)
    @phase = :sweeping
  }
}

fn Node.broadcast(edit self, content: Content) {
  claim @has_sent_only(old self, content)

  for to in 0..@node_count {
    if to == @id { continue }
    @tally.control_messages += 1
    @tally.bytes += @post(to, content)
  }
}

fn Node.sweep(edit self, budget: Size) {
  proved require @phase == :sweeping
  claim (old @outgoing).is_prefix_of(@outgoing) and @step_from(old self, none).keeps_protocol()
  claim @step_from(old self, none).marks_soundly()
  claim @step_from(old self, none).tallies_objects()
  claim @arena.keeps_objects_of(old @arena)
    and (old self).object_count() - @object_count() <= budget

  @tally.freed += @marker.sweep(edit @arena, edit @mail_log, budget)
  prove @step_from(old self, none).invents_nothing() and @step_from(old self, none).logs_mail()
}

// Ends this node's part in the round, and sends the coordinator its share of the report.
fn Node.finish_round(edit self) {
  proved require @phase == :sweeping and @marker.is_swept() and @marker.is_finished()
  claim (old @outgoing).is_prefix_of(@outgoing) and @step_from(old self, none).keeps_protocol()
  claim @step_from(old self, none).marks_soundly()
  claim @step_from(old self, none).tallies_objects()
  claim @arena.has_same_objects_as(old @arena)
  claim every group: Group {
    (if (old self).avoids(group) { @avoids(group) })
      and every packet in @step_from(old self, none).sent { packet.avoids(group) }
  }

  @phase = :idle
  @arena.free_former_guest_slots()
  @arena.shrink_guests()
  @tally.kept += @arena.object_count + @net_departures
  if @id != coordinator { _ = @post(coordinator, :swept(@tally)) }
  prove every packet in @step_from(old self, none).sent { packet.is_share() }
  prove every object: Address { times_mailed(@step_from(old self, none).sent, object) == 0 }
  prove every source: Address {
    every target: Address {
      if @has_link(source, target) { @has_object(source) and (old self).has_link(source, target) }
    }
  }
}

// A share can't include the size of its own packet, so that's counted here.
fn Node.accept_share(edit self, share: Report, packet_size: Size) {
  report.add(edit @tally, share)
  @tally.control_messages += 1
  @tally.bytes += packet_size
  @reports_due -= 1
}
