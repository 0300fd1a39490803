// The references that the application holds on one node, which are that node's roots.
//
// The application never works with a bare address. So it can't keep a reference where marking won't
// see it, or get one to another node except by mail.

import ./address { Address, nowhere }

// Keeps an object alive until it's released. It's only good on the node that gave it out. Copies of
// a handle are the same handle, so releasing one releases them all.
pub type Handle { node: u32, index: Size, serial: Size }

Handle is Equal

// No serial is given out twice, so a released handle doesn't match whatever takes its entry.
type Entry { target: Address, serial: Size }

const unused = Entry { target: nowhere, serial: 0 }

pub type Handles {
  node: u32,
  entries: List<Entry> = [],
  free_entries: List<Size> = [],
  last_serial: Size = 0,
}

pub fn Handles.new(node: u32) -> Handles { Handles { node } }

pub fn Handles.add(edit self, target: Address) -> Handle {
  index = @free_entries.pop() else @entries.size
  if index == @entries.size { @entries.push(unused) }
  @last_serial += 1
  @entries[index] = Entry { target, serial: @last_serial }
  Handle { node: @node, index, serial: @last_serial }
}

pub fn Handles.has(self, handle: Handle) -> Bool {
  handle.node == @node and @entries.get(handle.index)?.serial == handle.serial
}

pub fn Handles.target(self, handle: Handle) -> Address {
  if not @has(handle) {
    panic("this handle was released, or belongs to another node")
  }

  @entries[handle.index].target
}

// Releases a handle, and returns what it referred to.
pub fn Handles.remove(edit self, handle: Handle) -> Address {
  target = @target(handle)
  @entries[handle.index] = unused
  @free_entries.push(handle.index)
  target
}

// Marking goes through the entries by their indexes. An unused one refers to `nowhere`.
pub fn Handles.entry_count(self) -> Size { @entries.size }

pub fn Handles.target_at(self, index: Size) -> Address { @entries[index].target }
