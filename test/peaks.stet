// Checks that rounds don't go on paying for a load that has gone. It times them, since a count of
// ticks misses any work that's outside the budget.

import bytes
import clustergc { Cluster, Codec }

const count = 2_000_000

// Each peak leaves the same slots as there are with none, on at most two nodes. A round looks at up
// to three times as many bits for them, and the rest of the allowance is for noise.
const allowance = 12

type Peak = nothing | held | mailed | moved

fn encode(value: Int) -> List<u8> { bytes.encode(value) }

fn decode(encoded: [u8]) -> Int? { bytes.try_decode<Int>(encoded) }

fn emptied_after(peak: Peak) -> Cluster<Int> {
  var cluster = Cluster<Int>.new(4, codec: Codec { encode, decode })
  edit home = cluster.node(0)
  if peak == :nothing {
    for name in 0..count { home.release(home.create(name)) }
  } else {
    cells = List.filled_by(count, name => home.create(name))
    if peak == :mailed { home.send(1, cells) }
    if peak == :moved { home.move(1, cells) }
    for cell in cells { home.release(cell) }
  }

  // The first of these waits for any mail, and the second marks what it brought.
  for _ in 0..2 { _ = cluster.collect() }
  if cluster.node(1).next_mail() is some(mail) {
    for cell in mail.handles { cluster.node(1).release(cell) }
  }

  if cluster.collect().kept != 0 { panic("the cluster isn't empty") }
  cluster
}

// The quickest of many rounds is the one that other programs disturbed least.
fn round_time(take cluster: Cluster<Int>) -> Duration {
  var quickest = 1h
  for _ in 0..200 {
    start = Clock.monotonic()
    _ = cluster.collect()
    quickest = min(quickest, Clock.monotonic() - start)
  }

  quickest
}

fn main() -> u8 {
  times = Peak.all.map(peak => round_time(emptied_after(peak)))
  for peak in Peak.all { Console.print("{peak.name}: {times[Int(peak)]} a round") }
  if times.all(time => time <= times[Int(Peak.nothing)] * allowance) { 0 } else { 1 }
}
