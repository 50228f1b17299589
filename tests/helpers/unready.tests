// Models with an input that only a hidden move leads to, so that it may have to be withheld.

import livespec { Component, Model }

// A door that unlocks unseen, and then creaks when it's pushed.
pub fn door(may_stay_locked: Bool) -> Model<Text, Text, Text> {
  var model = Model<Text, Text, Text>.new("locked")
  if may_stay_locked { model.allow_silence("locked") }
  model.hidden("locked", "open")
  model.input("open", "push", "pushed")
  model.output("pushed", "creak", "open")
  model
}

// A server that may reject a job without running it.
pub fn job_server() -> Model<Text, Text, Text> {
  var model = Model<Text, Text, Text>.new("idle")
  model.input("idle", "submit", "checking")
  model.output("checking", "rejected", "idle")
  model.hidden("checking", "running")
  model.output("running", "done", "idle")
  model.input("running", "cancel", "idle")
  model
}

// Rejects every job, but only to someone who waits.
pub data Rejecter { has_job: Bool = false }

pub Rejecter is Component<Text, Text> {
  fn send(edit self, input: Text) {
    if input == "submit" { @has_job = true }
  }

  fn receive(edit self, patience: Duration) -> Text? {
    if patience > 0s and replace(edit @has_job, false) { "rejected" } else { none }
  }
}
