// What happens to a packet that arrives.
//
// First it's checked, which changes nothing. It's refused as `malformed` if it can't be read, as
// `unknown_address` if it names something that doesn't exist, and as `unexpected` if no node that
// follows the rules could have sent it now. Then it's accepted, which can't fail.

part of node

// No real round counts this high, and a damaged count above it could overflow when it's added to.
const largest_count = 1 << 55

// Takes in a packet's bytes. One that's refused changes nothing. Once objects move, this can make
// packets too.
pub fn Node.receive(edit self, bytes: [u8]) fails BadPacket {
  claim if fails { identical(self, old self) }
  claim (old @outgoing).is_prefix_of(@outgoing)
  claim @outgoing == old @outgoing
    or (message_in(bytes).content is :mail(letter) and letter.errand != :plain)
  claim every slot: u32 {
    if Packet { to: @id, bytes }.refers_to(Address { node: @id, slot })
        and not (old self).owns(Address { node: @id, slot }) {
      fails
    }
  }

  claim if succeeds and message_in(bytes).content is :mail(letter) {
    @has_run_errand(old self, letter)
  }

  claim if succeeds {
    @step_from(old self, Packet { to: @id, bytes }).keeps_protocol()
  }

  claim if succeeds {
    @step_from(old self, Packet { to: @id, bytes }).marks_soundly()
  }

  claim if succeeds {
    @step_from(old self, Packet { to: @id, bytes }).tallies_objects()
  }

  message = wire.decode(bytes) catch _ { fail BadPacket.malformed }
  prove message_in(bytes) == message by { unfold message_in(bytes) }
  @check(message)
  values = @decode_values(message.content) else fail BadPacket.malformed

  // Any message can overtake the one that begins its round.
  if message.round > @round { @join_round() }
  spec joined = self
  @accept(message, values, bytes)
  proof joining_first(old self, @step_from(joined, Packet { to: @id, bytes }))
  proof joining_then_accepting(old self, @step_from(joined, Packet { to: @id, bytes }))
}

// A message that has both faults is refused for its unknown address.
fn Node.check(self, message: Message) {
  match message.content {
    :mail(letter) => @check_letter(letter)
    :begin => {}
    :batch(slots) => @check_natives(slots)
    :notes(notes) => @check_notes(notes, message.round)
    :token(token) => @check_token(token)
    :sweep => if @ledger.is_open() or not @marker.is_finished() { fail BadPacket.unexpected }
    :swept(share) => @check_share(share)
  }

  if not @is_timely(message) { fail BadPacket.unexpected }
}

// Whether the message's round fits this node's round and phase.
fn Node.is_timely(self, message: Message) -> Bool {
  is_current = message.round == @round
  is_next = message.round - 1 == @round and @phase == :idle and @id != coordinator
  match message.content {
    :mail(_) => is_next or is_current or (message.round == @round - 1 and @phase == :marking)
    // Nothing waits for this one, so it can be any number of rounds late.
    :begin => is_next or message.round <= @round
    :batch(_) | :notes(_) | :token(_) => is_next or (is_current and @phase == :marking)
    :sweep => is_current and @phase == :marking
    :swept(_) => is_current
  }
}

fn Node.check_letter(self, letter: Letter) {
  if letter.from >= @node_count or not letter.references.all(each => @may_exist(each)) {
    fail BadPacket.unknown_address
  }

  match letter.errand {
    :plain => {}
    :move(travelers) => @check_travelers(travelers)
    :to_object(_) => if letter.references.is_empty() { fail BadPacket.unknown_address }
    :announce(arrivals) => @check_arrivals(arrivals)
  }
}

fn Node.check_travelers(self, travelers: [Traveler]) {
  are_known = travelers.all(traveler => {
    @may_exist(traveler.address)
      and traveler.fields.all(field => field == nowhere or @may_exist(field))
  })

  if not are_known { fail BadPacket.unknown_address }

  // An object that's already here can't be on its way here too.
  var seen = Set<Address>()
  are_expected = travelers.all(traveler => {
    seen.add(traveler.address)
      and @arena.can_admit(traveler.address, traveler.fields.size)
      and traveler.moves <= largest_count
  })

  if not are_expected { fail BadPacket.unexpected }
}

fn Node.may_exist(self, address: Address) -> Bool {
  if address.node == @id { @arena.has(address.slot) } else { address.node < @node_count }
}

fn Node.check_arrivals(self, arrivals: [Arrival]) {
  if not arrivals.all(arrival => @arena.has(arrival.slot)) { fail BadPacket.unknown_address }
  if arrivals.any(arrival => arrival.moves > largest_count) { fail BadPacket.unexpected }
}

fn Node.check_natives(self, slots: [u32]) {
  if not slots.all(slot => @arena.has(slot)) { fail BadPacket.unknown_address }
}

fn Node.check_notes(self, notes: Notes, round: Size) {
  if notes.from >= @node_count or notes.from == @id { fail BadPacket.unknown_address }
  match notes.topic {
    :hosted => {
      @check_natives(notes.slots)
      if not notes.slots.all(slot => @can_be_hosted(slot, round)) { fail BadPacket.unexpected }
    }
    :in_use => {
      are_known = notes.slots.all(slot => @arena.has_slot_for(Address { node: notes.from, slot }))
      if not are_known { fail BadPacket.unknown_address }
    }
  }
}

fn Node.can_be_hosted(self, slot: u32, round: Size) -> Bool {
  if not @mail_log.is_exported(slot) { return false }
  if round == @round { @marker.can_be_hosted(slot) } else { @arena.is_absent(slot) }
}

fn Node.check_token(self, token: Token) {
  if token.due.size != @node_count { fail BadPacket.unknown_address }
  if @token is not none or token.due[@id] <= 0 { fail BadPacket.unexpected }
  if not token.due.all(count => -largest_count <= count <= largest_count) {
    fail BadPacket.unexpected
  }
}

fn Node.check_share(self, share: Report) {
  if @reports_due == 0 or report.sum(@tally) + report.sum(share) > largest_count {
    fail BadPacket.unexpected
  }
}

// Returns the values of the objects that a message brings, or none if any can't be read.
fn Node.decode_values(self, content: Content) -> List<T>? {
  var values = List<T>()
  if content is :mail(letter) and letter.errand is :move(travelers) {
    codec = try @codec
    for traveler in travelers { values.push(try codec.decode(traveler.value)) }
  }

  values
}

fn Node.accept(edit self, take message: Message, take values: List<T>, bytes: [u8]) {
  proved require message_in(bytes) == message and message.round <= @round
  proved require if message.content is :batch(_) | :notes(_)
      or (message.content is :mail(_) and message.round < @round) {
    @phase == :marking and Packet { to: @id, bytes }.is_awaited_by(@round)
  }

  proved require if message.content is :mail(letter) {
    every traveler in travelers_in(letter) { traveler.address.node < @node_count }
  }

  proved require if message.content is :sweep { @phase == :marking and message.round == @round }
  proved require if message.content is :token(_) { @token is none }
  proved require if message.content is :notes(notes) and notes.topic == :hosted {
    every slot in notes.slots { @marker.can_be_hosted(slot) and @has_exported(slot) }
  }

  claim (old @outgoing).is_prefix_of(@outgoing)
  claim every packet in @step_from(old self, none).sent { packet.is_mail() }
  claim if message.content is :mail(letter) {
    @has_run_errand(old self, letter)
  } else {
    identical(@handles, old @handles)
      and identical(@arena, old @arena)
      and @outgoing == old @outgoing
  }

  claim @step_from(old self, Packet { to: @id, bytes }).keeps_protocol()
  claim @step_from(old self, Packet { to: @id, bytes }).marks_soundly()
  claim @step_from(old self, Packet { to: @id, bytes }).tallies_objects()

  match take message.content {
    :mail(letter) => @accept_mail(message.round, letter, values, bytes)
    :begin => {}
    :batch(slots) => @accept_batch(slots)
    :notes(notes) => @accept_notes(notes)
    :token(token) => @token = token
    :sweep => @phase = :sweeping
    :swept(share) => @accept_share(share, bytes.size)
  }
}

fn Node.accept_mail(
  edit self,
  round: Size,
  take letter: Letter,
  take values: List<T>,
  bytes: [u8],
) {
  proved require message_in(bytes) == Message { round, content: :mail(letter) }
  proved require round == @round or (round + 1 == @round and @phase == :marking)
  proved require every traveler in travelers_in(letter) { traveler.address.node < @node_count }
  claim (old @outgoing).is_prefix_of(@outgoing)
  claim @step_from(old self, Packet { to: @id, bytes }).only_sends_letters()
  claim @step_from(old self, Packet { to: @id, bytes }).marks_soundly()
  claim @has_run_errand(old self, letter)
  claim @object_count() == (old self).object_count() + travelers_in(letter).size
  claim @net_departures
    == old @net_departures - if round == @round { travelers_in(letter).size } else { 0 }

  is_awaited = round != @round
  @mail_log.record_received(letter.references)
  @count_mail(is_awaited)
  if is_awaited {
    @shade_letter(letter)
  } else if letter.errand is :move(travelers) {
    // The sender had joined the round, so these already count as kept. See `kept_count`.
    @net_departures -= travelers.size
  }

  prove @has_recorded(old self, letter, is_awaited)
  spec recorded = self
  spec opened = letter
  @open(letter, values)
  proof recording_then_opening(old self, recorded, self, Packet { to: @id, bytes }, opened)
}

// Mail that was sent before this round is part of its snapshot. Later mail belongs to the next.
fn Node.count_mail(edit self, is_awaited: Bool) {
  if is_awaited {
    @ledger.count_received()
    @tally.mail_awaited += 1
  } else {
    @next_ledger.count_received()
  }
}

fn Node.shade_letter(edit self, letter: Letter) {
  claim @marker.follows(old @marker)
  claim every group: Group {
    @will_miss(group) == ((old self).will_miss(group) and letter_avoids(letter, group))
  }

  references = all_references(letter)
  @marker.shade_all(references)
  proof marker.shading(old @marker, @marker, @arena, references)
}

fn Node.open(edit self, take letter: Letter, take values: List<T>) {
  proved require every traveler in travelers_in(letter) { traveler.address.node < @node_count }
  claim @has_opened(old self, letter) and @has_run_errand(old self, letter)
  claim @object_count() == (old self).object_count() + travelers_in(letter).size

  match letter.errand {
    :plain => @deliver(letter.from, letter.references, letter.body)
    :move(travelers) => {
      @admit_all(travelers, values)
      @deliver(letter.from, letter.references, letter.body)
      @announce(travelers)
    }
    :to_object(tried) => @route(letter.from, letter.references, letter.body, tried)
    :announce(arrivals) => @accept_arrivals(letter.from, arrivals)
  }
}

fn Node.deliver(edit self, from: u32, references: [Address], take body: List<u8>) {
  claim @has_routed(old self, references)
  claim @has_delivered(old self, Letter { from, references, body })

  handles = @handles.add_all(references)
  @inbox.push_back(Mail { from, handles, body })
}

fn Node.accept_batch(edit self, slots: [u32]) {
  spec targets = slots.map(slot => Address { node: old @id, slot })

  claim @marker.follows(old @marker) and @ledger.received == old @ledger.received + 1
  claim every slot in slots { @has_reached(Address { node: @id, slot }) }
  claim every group: Group {
    @will_miss(group)
      == ((old self).will_miss(group)
        and every slot in slots { not group.has(Address { node: @id, slot }) })
  }

  @ledger.count_received()
  for slot in slots { @marker.shade_local(slot) }

  proof marker.shading(old @marker, @marker, @arena, targets)
}

fn Node.accept_notes(edit self, notes: Notes) {
  proved require if notes.topic == :hosted {
    every slot in notes.slots { @marker.can_be_hosted(slot) and @has_exported(slot) }
  }

  claim @ledger.received == old @ledger.received + 1 and @ledger.sent == old @ledger.sent
  claim @marker.has_sent_like(old @marker) and @remembers(old self) and @spares_as_much(old self)
  claim every slot in notes.slots {
    @has_heard(notes.from, Note { topic: notes.topic, to: @id, slot })
  }

  claim every group: Group {
    is_named = notes.topic == :in_use
      and any slot in notes.slots { group.has(Address { node: notes.from, slot }) }
    @will_miss(group) == ((old self).will_miss(group) and not is_named) and every object: Address {
      if group.has(object) and not is_named { @is_white(object) == (old self).is_white(object) }
    }
  }

  @ledger.count_received()
  match notes.topic {
    :hosted => {
      @marker.add_host(notes.slots, notes.from)
      proof marker.marked_alike(@marker, old @marker, @arena)
    }
    :in_use => {
      targets = notes.slots.map(slot => Address { node: notes.from, slot })
      @marker.shade_all(targets)
      proof marker.shading(old @marker, @marker, @arena, targets)
    }
  }
}

// A share can't include the size of its own packet, so that's counted here.
fn Node.accept_share(edit self, share: Report, packet_size: Size) {
  report.add(edit @tally, share)
  @tally.control_messages += 1
  @tally.bytes += packet_size
  @reports_due -= 1
}
