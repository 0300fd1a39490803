// What marking has to say about an object that lives away from its home.

pub type Topic =
  // The object lives on the sender. This goes to its home, which the slot belongs to.
  | hosted
  // The object is in use. This goes from its home to its host.
  | in_use

pub data Note { topic: Topic, to: u32, slot: u32 }

// A batch of notes, which have all but their slots in common.
pub data Notes { topic: Topic, from: u32, slots: List<u32> }

// How many times a batch for the node `to` has the note.
pub spec fn Notes.count_of(self, to: Int, note: Note) -> Int {
  if note.topic == @topic and note.to == to { @slots.count_of(note.slot) } else { 0 }
}
