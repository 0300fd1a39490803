// A set of slots, as a bit for each in a list of words. Unlike a BitSet, it lets a sweep go through
// the words.

pub spec fn is_set(words: [u64], slot: Int) -> Bool {
  0 <= slot < 64 * words.size and has_bit(words[slot / 64], slot % 64)
}

pub inline fn has(words: [u64], slot: u32) -> Bool {
  claim result == is_set(words, slot)

  slot >> 6 < words.size and (words[slot >> 6] >> (slot & 63)) & 1 == 1
}

pub inline fn add(edit words: List<u64>, slot: u32) {
  claim words.size == old words.size
  claim every other: u32 {
    is_set(words, other) == (other == slot or is_set(old words, other))
  }

  words[slot >> 6] |= u64(1) << (slot & 63)
}

pub inline fn remove(edit words: List<u64>, slot: u32) {
  claim words.size == old words.size
  claim every other: u32 {
    is_set(words, other) == (other != slot and is_set(old words, other))
  }

  words[slot >> 6] &= ~(u64(1) << (slot & 63))
}

// Removes and returns the highest slot in the last word. If that has none, it drops the word.
pub inline fn take_last(edit words: List<u64>) -> u32? {
  claim if result is some(slot) { is_set(old words, slot) }
  claim every other: u32 {
    is_set(words, other) == (other != result and is_set(old words, other))
  }

  word = words[words.size - 1]
  if word == 0 {
    _ = words.pop()
    return none
  }

  slot = u32(64 * (words.size - 1) + word.bit_width() - 1)
  remove(edit words, slot)
  slot
}
