// Moving objects between nodes.
//
// Objects travel in a letter, so a round counts them, waits for them and marks from them as it does
// other mail. Their addresses stay the same, so no handle or field has to be rewritten.

part of node

// How a value becomes bytes and back. `decode` returns none for bytes that aren't a value.
pub data Codec<T: Owned> { encode: fn(T) -> List<u8>, decode: fn([u8]) -> T? }

// Moves local objects to another node, which gets one mail with a handle for each entry. They stop
// being local at once, and the sender still has its own handles.
pub fn Node.move(edit self, to: Size, objects: [Handle], body: [u8] = []) {
  require to < @node_count
  claim @step_from(old self, none).sent is [packet]
    and packet.to == to
    and packet.message().content is :mail(letter)
    and @stands_for(Mail { from: @id, handles: objects, body }, letter)
    and (every traveler in travelers_in(letter) { (old self).matches(traveler) })
    // Just the listed objects leave, once each.
    and every object: Address {
      leaves = to != @id and letter.references.has(object)
      @has_object(object) == ((old self).has_object(object) and not leaves)
        and copies_among(travelers_in(letter), object) == Int(leaves)
    }

  if not objects.all(object => @is_local(object)) { panic("only a local object can be moved") }
  if to == @id or objects.is_empty() { return @send(to, objects, body) }

  references = @addresses_of(objects)
  travelers = @pack(references)
  @net_departures += travelers.size
  @post_letter(to, Letter { from: @id, references, body, errand: :move(travelers) })
  spec packet = @outgoing[@outgoing.size - 1]
  prove @step_from(old self, none).sent == [packet]
  prove every object: Address {
    times_mailed(@outgoing, object)
      == times_mailed(old @outgoing, object) + times_mailed([packet], object)
  }

  prove @step_from(old self, none).logs_mail()
  prove every group: Group {
    if (old self).is_clear_of(group) { @is_clear_of(group) and packet.avoids(group) }
  }

  // Marking may still scan their slots, so during a round this waits for the end of the sweep.
  if @phase == :idle { @arena.free_former_guest_slots() }
  prove every group: Group {
    if (old self).is_clear_of(group) { @avoids(group) }
  }

  prove @step_from(old self, none).invents_nothing()
}

fn Node.pack(edit self, objects: [Address]) -> List<Traveler> {
  proved require every object in objects { object == nowhere or @has_handle_to(object) }
  claim @has_packed(old self, result)
  claim every object: Address {
    @has_object(object) == ((old self).has_object(object) and not objects.has(object))
  }

  var travelers = List<Traveler>()
  for at, address in objects {
    invariant @has_packed(old self, travelers)
    invariant every object: Address {
      @has_object(object) == ((old self).has_object(object) and not objects[..at].has(object))
    }

    // One that's listed twice has already left.
    if @arena.find(address) is some(slot) { travelers.push(@depart(address, slot)) }
  }

  travelers
}

fn Node.depart(edit self, address: Address, slot: u32) -> Traveler {
  proved require @has_handle_to(address) and @arena.find(address) == slot
  claim result.address == address and @has_packed(old self, [result])
  claim result.fields == (old @arena).fields_in(slot)

  codec = @codec else panic("a node needs a codec to move objects")
  value = codec.encode(@arena.value(slot))
  fields = @arena.vacate(address)
  proof marker.moving(@marker, old @arena, @arena, address, fields, [])

  // As in `store`, marking has to follow the fields as they were when the node joined the round.
  if @marker.may_scan(address) {
    @marker.shade_all(fields)
    proof marker.shading(old @marker, @marker, @arena, fields)
    proof marker.moving(@marker, old @arena, @arena, address, fields, [])
  }

  prove every group: Group {
    if (old self).is_clear_of(group) { not group.has(address) and group.has_none_of(fields) }
  }

  Traveler { address, moves: @directory.depart(slot), value, fields }
}

// All that a letter keeps alive. It may include `nowhere`.
fn all_references(letter: Letter) -> List<Address> {
  claim every target: Address { result.has(target) == letter_refers_to(letter, target) }
  claim letter.errand is :move(_) or result == letter.references

  var references = copy letter.references
  :move(travelers) = letter.errand else return references
  for at, traveler in travelers {
    invariant every target: Address {
      references.has(target)
        == (letter.references.has(target) or any_refers_to(travelers[..at], target))
    }

    references.push(traveler.address)
    references.extend(traveler.fields)
  }

  references
}

fn Node.admit_all(edit self, travelers: [Traveler], take values: List<T>) {
  require values.size == travelers.size
  proved require every traveler in travelers { traveler.address.node < @node_count }
  claim @has_unpacked(old self, travelers)

  for at, value in take values {
    invariant @has_unpacked(old self, travelers[..at])

    @admit(travelers[at], value)
  }
}

fn Node.admit(edit self, traveler: Traveler, take value: T) {
  proved require traveler.address.node < @node_count
  claim @has_unpacked(old self, [traveler])
  claim @arena.find(traveler.address) is some(slot)
    and identical(@arena.value_in(slot), some(value))
    and @arena.fields_in(slot) == traveler.fields

  slot = @arena.admit(traveler.address, value, traveler.fields) catch e { panic("{e}") }
  proof marker.moving(@marker, old @arena, @arena, traveler.address, [], traveler.fields)
  @directory.arrive(slot, traveler.moves)
}
