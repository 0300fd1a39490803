// Mail to an object, wherever it lives.
//
// It goes by way of the object's home, which each host tells as the object arrives. If the object
// has left that host again, the mail goes back, and waits at the home for later news. So it never
// circles while a move is delayed, and no trail is left behind an object.
//
// Each hop is a new letter. So a round only waits for the hop that was under way as it began.

part of node

// Sends mail to the node where an object lives when the mail reaches it. The mail's first handle is
// to the object, and the others follow.
pub fn Node.send_to_object(edit self, object: Handle, handles: [Handle] = [], body: [u8] = []) {
  claim @step_from(old self, none).sent is [packet]
    and packet.message().content is :mail(letter)
    and letter.errand is :to_object(_)
    and letter.from == @id
    and letter.body == body
    and @handles.are_for([object] + handles, letter.references)

  references = @addresses_of([object] + handles)
  to = if @is_local(object) { @id } else { @address(object).node }
  @post_letter(to, Letter { from: @id, references, body, errand: :to_object(0) })
}

fn Node.route(edit self, from: u32, references: [Address], take body: List<u8>, tried: Size) {
  claim @has_routed(old self, references)

  // It's delivered exactly if the object lives here.
  claim if @has_object(references[0]) {
    @has_delivered(old self, Letter { from, references, body }) and @outgoing == old @outgoing
  } else {
    identical(@inbox, old @inbox) and @outgoing.size <= old @outgoing.size + 1
  }

  object = references[0]
  if @arena.find(object) is not none {
    @deliver(from, references, body)
  } else if object.node != @id {
    @post_letter(object.node, Letter { from, references, body, errand: :to_object(tried) })
  } else if @directory.stop_after(object.slot, tried) is some(stop) {
    @post_letter(stop.node, Letter { from, references, body, errand: :to_object(stop.moves) })
  } else {
    @directory.hold(object.slot, Waiting { from, references: @handles.pin_all(references), body })
  }
}

// Tells each home which of its objects have arrived here. The letter has no references, so it keeps
// nothing alive. But the next round waits for it, so it arrives before their addresses are reused.
fn Node.announce(edit self, travelers: [Traveler]) {
  claim @has_routed(old self, [])

  var by_home = Map<u32, List<Arrival>>()
  for Traveler { address, moves, .. } in travelers {
    invariant @has_routed(old self, [])

    if address.node == @id {
      @route_waiting(address.slot)
    } else {
      by_home.get_or_insert(address.node, []).push(Arrival { slot: address.slot, moves })
    }
  }

  for (home, arrivals) in by_home.into_list() { @send_arrivals(home, arrivals) }
}

fn Node.send_arrivals(edit self, home: u32, take arrivals: List<Arrival>) {
  claim @has_routed(old self, [])

  @post_letter(home, Letter { from: @id, references: [], body: [], errand: :announce(arrivals) })
}

fn Node.accept_arrivals(edit self, host: u32, arrivals: [Arrival]) {
  claim @has_routed(old self, [])

  for Arrival { slot, moves } in arrivals {
    invariant @has_routed(old self, [])

    if @directory.update(slot, Stop { node: host, moves }) { @route_waiting(slot) }
  }
}

fn Node.route_waiting(edit self, slot: u32) {
  claim @has_routed(old self, [])

  for mail in take @directory.take_waiting(slot) {
    invariant @has_routed(old self, [])

    @route(mail.from, @handles.pinned(mail.references), mail.body, tried: 0)
    for pin in mail.references { @unpin(pin) }
  }
}

fn Node.unpin(edit self, pin: Pin) {
  claim @has_routed(old self, [])

  @drop_root(@handles.unpin(pin))
}
