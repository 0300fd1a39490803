// A mesh on 36 nodes follows a shock across its domain. Each step lays a fine patch over the shock
// and drops the last one, which leaves a dead patch that spans several nodes. The last patch is so
// tight that it all lands on one node, so its cells are moved to the others.

import clustergc { Cluster, Options, Report }
import ./balance
import ./mesh { Cell, Held, Region }

const node_count = 36
const steps = 4

fn patch_over_shock(edit cluster: Cluster<Cell>, step: Int) -> Held {
  corner = 0.05 + 0.12 * F64(step)
  mesh.lay_patch(edit cluster, Region { left: corner, top: corner, width: 0.4 }, 200)
}

// Mails a patch to another node while a round runs. For a time, only the mail refers to it.
fn migrate_during_round(edit cluster: Cluster<Cell>, patch: Held, to: Size) -> (Held, Report) {
  cluster.node(patch.node).send(to, [patch.handle], "yours now")
  mesh.release(edit cluster, patch)
  cluster.begin_round()

  var arrived: Held? = none
  loop {
    // Between ticks, any node can make objects, change fields, and send or read mail.
    cluster.tick()
    if cluster.node(to).next_mail() is some(mail) {
      arrived = Held { node: to, handle: mail.handles[0] }
    }

    if arrived is some(held) and cluster.report() is some(report) { return (held, report) }
  }
}

// Spreads a patch over the nodes, and runs a round while its cells are on their way.
fn even_out(edit cluster: Cluster<Cell>, patch: Held) {
  before = balance.busiest(cluster)
  cluster.begin_round()
  var on_their_way: Int = balance.spread(edit cluster, patch)
  while on_their_way > 0 or cluster.is_collecting() {
    cluster.tick()
    on_their_way -= balance.read_mail(edit cluster)
  }

  Console.print(
    "The busiest node had {before.with_commas()} cells, "
      + "and now has {balance.busiest(cluster).with_commas()}"
  )
}

fn print_report(title: Str, report: Report) {
  Console.print("{title}: freed {report.freed.with_commas()}, kept {report.kept.with_commas()}")
  Console.print(
    "  {report.references.with_commas()} references in {report.batches} batches, "
      + "{report.token_hops} token hops, {report.control_messages} control messages, "
      + "{report.bytes.with_commas()} bytes"
  )
}

fn main() {
  var cluster = Cluster<Cell>.new(node_count, Options { seed: 1, max_delay: 40 }, mesh.codec())
  coarse = mesh.lay_patch(edit cluster, Region { left: 0.0, top: 0.0, width: 1.0 }, 300)
  var fine = patch_over_shock(edit cluster, 0)
  for step in 1..=steps {
    mesh.release(edit cluster, fine)
    fresh = patch_over_shock(edit cluster, step)
    (moved, report) = migrate_during_round(edit cluster, fresh, to: step)
    fine = moved
    print_report("Step {step}", report)
  }

  mesh.release(edit cluster, fine)
  tight = mesh.lay_patch(edit cluster, Region { left: 0.7, top: 0.7, width: 0.1 }, 200)
  print_report("A tight patch", cluster.collect())
  even_out(edit cluster, tight)
  print_report("After moving", cluster.collect())

  mesh.release(edit cluster, tight)
  mesh.release(edit cluster, coarse)
  print_report("At the end", cluster.collect())
}
