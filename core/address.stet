// What names an object.

// Nodes are numbered from 0. The last u32 is left over to stand for an empty field.
pub type NodeCount = Int where 1 <= it <= 0xffff_ffff

// An object's home, which is the node that made it, and its slot there. It stays the same wherever
// the object moves, but a freed object's slot is reused.
pub data Address { node: u32, slot: u32 }

// What an empty field holds. An optional would make each field 12 bytes instead of 8.
pub const nowhere = Address { node: 0xffff_ffff, slot: 0 }

// Some objects, on any nodes. Claims use one to say what can't be reached, which needs no paths.
pub spec data Group { members: List<Address> }

pub spec fn Group.has(self, address: Address) -> Bool { @members.has(address) }

pub spec fn Group.has_none_of(self, addresses: [Address]) -> Bool {
  every address: Address {
    if @has(address) { not addresses.has(address) }
  }
}
