// How many fields of other objects refer to each of a node's natives.
//
// An object's own fields aren't counted, since they go with it and can't keep it alive. If they
// were, each discard would have to go through them to take them off, however many there are.

import ./address { Address }
import ./ref_counts { RefCounts }

pub type LinkCounts { counts: RefCounts }

pub spec fn LinkCounts.node(self) -> u32? { @counts.node }

// Whether each count but the holder's has changed by `sign` for each field that refers to its slot.
pub spec fn LinkCounts.has_counted(
  self,
  earlier: LinkCounts,
  sign: Int,
  holder: u32,
  fields: [Address],
) -> Bool {
  @node() == earlier.node()
    and if @node() is some(node) {
      every slot: u32 {
        count = if slot == holder { 0 } else { fields.count_of(Address { node, slot }) }
        @get(slot) == earlier.get(slot) + sign * count
      }
    }
}

pub fn LinkCounts.off() -> LinkCounts { LinkCounts { counts: RefCounts.off() } }

pub fn LinkCounts.empty(node: u32) -> LinkCounts { LinkCounts { counts: RefCounts.empty(node) } }

pub fn LinkCounts.is_on(self) -> Bool { @counts.is_on() }

pub fn LinkCounts.get(self, slot: u32) -> Int { @counts.get(slot) }

// In these two, the holder is the slot of the object that has the fields.
pub inline fn LinkCounts.add(edit self, holder: u32, fields: [Address]) {
  claim @has_counted(old self, 1, holder, fields)

  if not @is_on() { return }
  for field in fields {
    if leads_out_of(holder, field) { @counts.add(field) }
  }
}

pub inline fn LinkCounts.remove(edit self, holder: u32, fields: [Address]) {
  claim @has_counted(old self, -1, holder, fields)

  if not @is_on() { return }
  for field in fields {
    if leads_out_of(holder, field) { @counts.remove(field) }
  }
}

// The slot is enough to go by, since other nodes' addresses have no counts.
inline fn leads_out_of(holder: u32, field: Address) -> Bool { field.slot != holder }
