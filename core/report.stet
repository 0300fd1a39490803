// What a round did, and what it cost.

// The traffic is the collector's own. It leaves out the application's mail, moves and mail to
// objects, and the letters that tell a home of an arrival.
pub data Report {
  // Objects that were freed.
  freed: Size = 0,
  // Objects that the round didn't free, once each, wherever they moved. One that was made or
  // discarded during the round counts if it existed as its home finished its sweep.
  kept: Size = 0,
  // References that marking sent to other nodes, and the messages that carried them. These include
  // the notes about objects that live away from their homes.
  references: Size = 0,
  batches: Size = 0,
  token_hops: Size = 0,
  // The messages that begin the round, order the sweep and say that it's done.
  control_messages: Size = 0,
  // The size of all the batches, token hops and control messages.
  bytes: Size = 0,
  // The application's messages that were in transit across the round's start, and so were marked
  // from as they arrived. These include all that the traffic leaves out.
  mail_awaited: Size = 0,
}

pub fn Report.messages(self) -> Int { @batches + @token_hops + @control_messages }

pub fn add(edit total: Report, part: Report) {
  total.freed += part.freed
  total.kept += part.kept
  total.references += part.references
  total.batches += part.batches
  total.token_hops += part.token_hops
  total.control_messages += part.control_messages
  total.bytes += part.bytes
  total.mail_awaited += part.mail_awaited
}

// All the counts added together, as a bound on any one of them.
pub fn sum(report: Report) -> Int {
  report.freed
    + report.kept
    + report.references
    + report.messages()
    + report.bytes
    + report.mail_awaited
}
