// Mail to an object, wherever it lives.
//
// It goes by way of the object's home, which each host tells as the object arrives. If the object
// has left that host again, the mail goes back, and waits at the home for later news. So it never
// circles while a move is delayed, and no trail is left behind an object.
//
// Each hop is a new letter. So a round only waits for the hop that was under way as it began.

part of node

// Sends mail to the node where an object lives when the mail reaches it. The mail's first handle is
// to the object, and the others follow.
pub fn Node.send_to_object(edit self, object: Handle, handles: [Handle] = [], body: [u8] = []) {
  references = @addresses_of([object] + handles)
  to = if @is_local(object) { @id } else { @address(object).node }
  @post_letter(to, Letter { from: @id, references, body, errand: :to_object(0) })
}

fn Node.route(edit self, from: u32, references: [Address], take body: List<u8>, tried: Size) {
  object = references[0]
  if @arena.find(object) is not none {
    @deliver(from, references, body)
  } else if object.node != @id {
    @post_letter(object.node, Letter { from, references, body, errand: :to_object(tried) })
  } else if @directory.stop_after(object.slot, tried) is some(stop) {
    @post_letter(stop.node, Letter { from, references, body, errand: :to_object(stop.moves) })
  } else {
    @directory.hold(object.slot, Waiting { from, references: @handles.pin_all(references), body })
  }
}

// Tells each home which of its objects have arrived here. The letter has no references, so it keeps
// nothing alive. But the next round waits for it, so it arrives before their addresses are reused.
fn Node.announce(edit self, travelers: [Traveler]) {
  var by_home = Map<u32, List<Arrival>>()
  for Traveler { address, moves, .. } in travelers {
    if address.node == @id {
      @route_waiting(address.slot)
    } else {
      by_home.get_or_insert(address.node, []).push(Arrival { slot: address.slot, moves })
    }
  }

  for (home, arrivals) in by_home.into_list() {
    @post_letter(home, Letter { from: @id, references: [], body: [], errand: :announce(arrivals) })
  }
}

fn Node.accept_arrivals(edit self, host: u32, arrivals: [Arrival]) {
  for Arrival { slot, moves } in arrivals {
    if @directory.update(slot, Stop { node: host, moves }) { @route_waiting(slot) }
  }
}

fn Node.route_waiting(edit self, slot: u32) {
  for mail in take @directory.take_waiting(slot) {
    @route(mail.from, mail.references.map(pin => @handles.pinned(pin)), mail.body, tried: 0)
    for pin in mail.references { @drop_root(@handles.unpin(pin)) }
  }
}
