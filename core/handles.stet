// The references that the application holds on one node, which are that node's roots.
//
// The application never works with a bare address. So it can't keep a reference where marking won't
// see it, or get one to another node except by mail.

import ./address { Address, nowhere }
import ./index_set { IndexRun, IndexSet }
import ./ref_counts { RefCounts }

// Keeps an object alive until it's released. It's only good on the node that gave it out. Copies of
// a handle are the same handle, so releasing one releases them all. Nothing ties it to one cluster,
// so a node with the same number in another may take it for its own.
pub type Handle { node: u32, index: Size, serial: Size }
  claim @serial > no_serial

Handle is Equal

// A root that the node keeps for itself, for mail that's waiting there.
pub type Pin { index: Size }

Pin is Equal

// No serial is given out twice, so a released handle doesn't match whatever takes its entry.
type Entry { target: Address, serial: Size }

// No handle has this serial, so none matches a pin's entry or an unused one.
const no_serial = 0

const unused = Entry { target: nowhere, serial: no_serial }

fn Entry.for_pin(target: Address) -> Entry { Entry { target, serial: no_serial } }

fn Entry.is_pin(self) -> Bool { @serial == no_serial and self != unused }

pub type Handles {
  pub readonly node: u32,
  entries: List<Entry> = [],
  free_entries: List<Size> = [],
  // The entries that marking visits. A released one stays until its next visit, since taking it out
  // and putting it back made a loop of loads and releases up to twice as slow.
  active: IndexSet = IndexSet.new(),
  last_serial: Size = 0,
  counts: RefCounts = RefCounts.off(),
}
  claim every entry in @entries { entry.serial <= @last_serial }
  claim @counts.matches(@node, @entries.map(entry => entry.target))
  claim every index, entry in @entries { entry == unused or @active.has(index) }
  claim every index in @free_entries {
    @entries.get(index) == unused and @free_entries.count_of(index) == 1
  }

pub spec fn Handles.refers_to(self, target: Address) -> Bool {
  @has_between(0, @entries.size, target)
}

// Whether one of a range of entries refers to the address.
pub spec fn Handles.has_between(self, start: Int, end: Int, target: Address) -> Bool {
  target != nowhere
    and any index in max(start, 0)..min(end, @entries.size) { @entries[index].target == target }
}

pub spec fn Handles.lookup(self, handle: Handle) -> Address? {
  if @has(handle) { @entries[handle.index].target } else { none }
}

pub spec fn Handles.are_for(self, handles: [Handle], targets: [Address]) -> Bool {
  handles.size == targets.size and every at, handle in handles { @lookup(handle) == targets[at] }
}

// Whether all the handles that there were earlier are still there, and any others are to `targets`.
pub spec fn Handles.extends(self, earlier: Handles, targets: [Address]) -> Bool {
  @entries.size >= earlier.entries.size
    and (every handle: Handle {
      if earlier.has(handle) { @lookup(handle) == earlier.lookup(handle) }
    })
    and (every index, entry in earlier.entries { entry == unused or @entries[index] == entry })
    and every target: Address {
      if @refers_to(target) { earlier.refers_to(target) or targets.has(target) }
    }
}

pub spec fn Handles.has_entries_of(self, earlier: Handles) -> Bool {
  identical(self, Handles { ..earlier, active: @active })
}

pub fn Handles.new(node: u32) -> Handles { Handles { node } }

pub inline fn Handles.add(edit self, target: Address) -> Handle {
  claim @extends(old self, [target]) and not (old self).has(result)
  claim every handle: Handle {
    @lookup(handle) == if handle == result { some(target) } else { (old self).lookup(handle) }
  }

  @last_serial += 1
  Handle {
    node: @node,
    index: @insert(Entry { target, serial: @last_serial }),
    serial: @last_serial,
  }
}

inline fn Handles.insert(edit self, entry: Entry) -> Size {
  proved require entry.serial <= @last_serial

  index = @free_entries.pop() else @entries.size
  if index == @entries.size { @entries.push(unused) }
  @entries[index] = entry
  if not @active.has(index) { @active.add(index) }
  @counts.add(entry.target)
  index
}

inline fn Handles.free_entry(edit self, index: Size) {
  proved require index < @entries.size and @entries[index] != unused
  claim @entries == (old @entries).with_item_at(index, unused)

  target = @entries[index].target
  @entries[index] = unused
  @free_entries.push(index)
  @counts.remove(target)
  prove @counts.matches(@node, @entries.map(entry => entry.target))
}

pub fn Handles.add_all(edit self, targets: [Address]) -> List<Handle> {
  claim @extends(old self, targets) and @are_for(result, targets)

  var added = List<Handle>()
  added.reserve(targets.size)
  for target in targets { added.push(@add(target)) }

  added
}

pub fn Handles.has(self, handle: Handle) -> Bool {
  handle.node == @node and @entries.get(handle.index)?.serial == handle.serial
}

// Whether any handle or pin is to the native in this slot. The first call counts them all.
pub fn Handles.has_any_to(edit self, slot: u32) -> Bool {
  claim if @node != nowhere.node { result == @refers_to(Address { node: @node, slot }) }

  if not @counts.is_on() {
    @counts = RefCounts.of(@node, @entries.map(entry => entry.target))
  }

  @counts.get(slot) > 0
}

pub fn Handles.target(self, handle: Handle) -> Address {
  claim @lookup(handle) == result

  if not @has(handle) {
    panic("this handle was released, or belongs to another node")
  }

  @entries[handle.index].target
}

// Releases a handle, and returns what it referred to.
pub fn Handles.remove(edit self, handle: Handle) -> Address {
  claim (old self).lookup(handle) == result
  claim @entries == (old @entries).with_item_at(handle.index, unused)
  claim every other: Handle {
    @lookup(other) == if other == handle { none } else { (old self).lookup(other) }
  }

  target = @target(handle)
  @free_entry(handle.index)
  target
}

pub fn Handles.pin_all(edit self, targets: [Address]) -> List<Pin> {
  claim @extends(old self, targets)

  var pins = List<Pin>()
  for target in targets { pins.push(Pin { index: @insert(Entry.for_pin(target)) }) }

  pins
}

pub fn Handles.pinned(self, pins: [Pin]) -> List<Address> {
  claim every target in result { target == nowhere or @refers_to(target) }

  pins.map(pin => @pinned_target(pin))
}

fn Handles.pinned_target(self, pin: Pin) -> Address {
  claim @entries.get(pin.index) == Entry.for_pin(result) and result != nowhere

  entry = @entries[pin.index]
  if not entry.is_pin() { panic("a pin was used after it was removed") }
  entry.target
}

// Removes a pin, and returns what it referred to.
pub fn Handles.unpin(edit self, pin: Pin) -> Address {
  claim (old @entries).get(pin.index)?.target == result and result != nowhere
  claim @entries == (old @entries).with_item_at(pin.index, unused)
  claim every handle: Handle { @lookup(handle) == (old self).lookup(handle) }

  target = @pinned_target(pin)
  @free_entry(pin.index)
  target
}

// How many entries there are, including the unused ones.
pub fn Handles.entry_count(self) -> Size { @entries.size }

// The next entries for marking to visit, once it's done with those from `below` up. Any that it
// skips are unused.
pub fn Handles.next_run(self, below: Size, limit: Size) -> IndexRun {
  claim result.start <= result.end <= below and result.size() <= limit
  claim every target: Address { not @has_between(result.end, below, target) }

  @active.last_run(below, limit)
}

// Returns what an entry refers to. If it's unused, later rounds skip it until it's used again.
pub inline fn Handles.visit(edit self, index: Size) -> Address {
  claim @has_entries_of(old self) and result == @entries[index].target

  entry = @entries[index]
  if entry == unused { @active.remove(index) }
  entry.target
}
