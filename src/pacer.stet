// Keeps what a restarting run needs, to decide when a restart is worth making. Nothing here affects
// a verdict.

import ./idling { Idling }
import ./listens { Listens }
import ./machine { Label }
import ./session { Session }

pub data Pacer {
  session: Session,
  idling: Idling = Idling.new(),
  listens: Listens = Listens.new(),
  // Some input has been recorded, so a restart may let the run send again.
  has_sent: Bool = false,
}

pub fn Pacer.new(transitions: Size) -> Pacer { Pacer { session: Session.first(transitions) } }

// Takes note of an event that has just been recorded, whether or not a restarting run caused it.
pub fn Pacer.follow(edit self, label: Label) {
  if label is :input(_) { @has_sent = true }
  @idling.follow(label)
  @listens.follow(label)
}
