// Which of a node's natives have gone out in mail, so that it can't tell who refers to them.

import bitset { BitSet }
import ./address { Address }
import ./ref_counts { RefCounts }

pub type MailLog {
  pub readonly node: u32,
  // The slots that other nodes have been told of. They never say when they let go.
  exported: BitSet = BitSet.new(),
  // The references in this node's mail to itself that hasn't arrived yet.
  returning: RefCounts,
}
  claim @returning.node == @node

pub spec fn MailLog.returning_count(self, slot: u32) -> Int { @returning.get(slot) }

pub spec fn MailLog.has_received(self, earlier: MailLog, references: [Address]) -> Bool {
  every slot: u32 {
    @is_exported(slot) == earlier.is_exported(slot)
      and @returning_count(slot) == max(
        earlier.returning_count(slot) - references.count_of(Address { node: @node, slot }),
        0,
      )
  }
}

pub fn MailLog.new(node: u32) -> MailLog { MailLog { node, returning: RefCounts.empty(node) } }

pub fn MailLog.is_exported(self, slot: u32) -> Bool { @exported.has(slot) }

// Whether another node, or mail in transit, may refer to the native in this slot.
pub fn MailLog.has(self, slot: u32) -> Bool { @is_exported(slot) or @returning.get(slot) > 0 }

pub fn MailLog.record_sent(edit self, to: Size, references: [Address]) {
  claim every slot: u32 {
    count = references.count_of(Address { node: @node, slot })
    @is_exported(slot) == ((old self).is_exported(slot) or (to != @node and count > 0))
      and @returning_count(slot)
        == (old self).returning_count(slot) + if to == @node { count } else { 0 }
  }

  if to == @node { return @returning.add_all(references) }
  for reference in references {
    if reference.node == @node { @exported.add(reference.slot) }
  }
}

// A letter doesn't say where its last hop began. If that was on another node, its natives are all
// exported, so it does no harm that their counts come down early.
pub fn MailLog.record_received(edit self, references: [Address]) {
  claim @has_received(old self, references)

  for at, reference in references {
    invariant @has_received(old self, references[..at])

    if @returning.get(reference.slot) > 0 { @returning.remove(reference) }
  }
}

// A round has found that no node can reach the address, so the next object to get it starts afresh.
pub fn MailLog.record_swept(edit self, slot: u32) { @exported.remove(slot) }
