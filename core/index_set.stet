// A set of indexes, as a bit for each. Unlike a BitSet, it crosses a gap of any width in a few
// steps.

// The summary has the positions of the words that aren't 0. It leaves out the first word, so a
// small set needs none.
pub type IndexSet { words: List<u64> = [], summary: Box<IndexSet>? = none }
  claim every at: Size {
    (@summary?.has(at) else false) == (at > 0 and @word(at) != 0)
  }

// The indexes from `start` up to `end`, which is left out.
pub data IndexRun { start: Size, end: Size }

pub fn IndexRun.size(self) -> Int { @end - @start }

pub fn IndexSet.new() -> IndexSet { IndexSet {} }

inline fn IndexSet.word(self, at: Size) -> u64 { @words.get(at) else 0 }

inline fn bit_for(index: Size) -> u64 { u64(1) << (index % 64) }

pub inline fn IndexSet.has(self, index: Size) -> Bool {
  (@word(index / 64) >> (index % 64)) & 1 == 1
}

pub fn IndexSet.add(edit self, index: Size) {
  claim every other: Size { @has(other) == (other == index or (old self).has(other)) }
  claim terminates
  decreases index

  at = index / 64
  @words.grow_to(at + 1, 0)
  if at > 0 and @words[at] == 0 {
    if @summary is none { @summary = Box.of(IndexSet.new()) }

    // allow(deep-input): each level divides the index by 64
    if edit @summary is some(summary) { summary.value.add(at) }
  }

  @words[at] |= bit_for(index)
}

pub fn IndexSet.remove(edit self, index: Size) {
  claim every other: Size { @has(other) == (other != index and (old self).has(other)) }

  at = index / 64
  edit word = @words.get(at) else return
  word &= ~bit_for(index)
  if word == 0 and edit @summary is some(summary) { summary.value.remove(at) }
}

// The highest index that's less than `end`.
fn IndexSet.last_below(self, end: Size) -> Size? {
  claim if result is some(last) { last < end and @has(last) }
  claim every index: Size {
    if index < end and @has(index) { result is some(last) and index <= last }
  }

  var at = end / 64
  var word = @word(at) & (bit_for(end) - 1)
  if word == 0 and at > 0 {
    at = @summary?.last_below(at) else 0
    word = @word(at)
  }

  if word == 0 { none } else { 64 * at + word.bit_width() - 1 }
}

// The highest indexes under `below` that it has in a row, up to `limit` of them. If it has none
// there, the run is empty and ends at 0.
pub fn IndexSet.last_run(self, below: Size, limit: Size) -> IndexRun {
  claim result.start <= result.end <= below and result.size() <= limit
  claim every index: Size {
    if result.end <= index < below { not @has(index) }
  }

  last = @last_below(below) else return IndexRun { start: 0, end: 0 }
  end = last + 1
  var start = end
  while start > max(end - limit, 0) and @has(start - 1) { start -= 1 }
  IndexRun { start, end }
}
