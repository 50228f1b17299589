// The tester sometimes leaves a job to finish, though it's free to cancel it.

import livespec { Component, Restartable, Tester, Violation }
import random
import ./helpers/kind { Kind }
import ./helpers/server { Protocol, add_request }

fn job_model() -> Protocol {
  var model = Protocol.new("idle")
  model.input("idle", "start", "busy")
  model.output("busy", "more", "busy")
  model.output("busy", "done", "ready")
  model.input("busy", "cancel", "idle")
  add_request(edit model, "ready", "fetch", ["ok idle"])
  model
}

// After each "start" it says "more" this many times, and then "done". It only speaks to a receive
// that waits.
data Worker { length: Int, answer: Text = "ok", lines_left: Int = 0, last_line: Text? = none }

const endless = Int.max_value()

Worker is Component<Text, Text> {
  fn send(edit self, input: Text) {
    @lines_left = if input == "start" { @length } else { 0 }
    @last_line = match input {
      "start" => "done"
      "cancel" => none
      else => @answer
    }
  }

  fn receive(edit self, patience: Duration) -> Text? {
    if patience == 0s { return none }
    if @lines_left == 0 { return @last_line.take() }
    @lines_left -= 1
    "more"
  }
}

Worker is Restartable<Text, Text> {
  fn restart(edit self) { @send("cancel") }
}

test "a fault shows after a job that could have been canceled" {
  var tester = Tester.new(job_model(), each(0..20)), worker = Worker { length: 30, answer: "error" }
  expect each(Kind.all).run(edit tester, edit worker, 100_000, 2s) fails Violation {
    observed: :output("error"),
    ..,
  }
}

test "a job is both canceled and left to finish" {
  var tester = Tester.new(job_model(), each(0..20)), worker = Worker { length: 30 }
  expect each(Kind.all).run(edit tester, edit worker, 100_000, 2s).definite.size == 6
}

test "a job that never finishes is canceled" {
  var tester = Tester.new(job_model(), each(0..20)), worker = Worker { length: endless }
  summary = each(Kind.all).run(edit tester, edit worker, 1000, 2s)
  expect summary.definite.map(move => move.action)
    == [:input("start"), :output("more"), :input("cancel")]
}

test "waiting for a job that never finishes takes no more than half of the steps" {
  var tester = Tester.new(job_model(), each(0..5)), worker = Worker { length: endless }
  _ = tester.run(edit worker, 10_000, 2s)

  // The random steps between the waits are two inputs in three.
  expect tester.history().count(event => event is :input(_)) >= 3000
}

test "a job is left to finish, though only a silence shows that it has" {
  var model = Protocol.new("idle")
  model.input("idle", "start", "busy")
  model.output("busy", "more", "busy")
  model.output("busy", "done", "busy")
  model.hidden("busy", "ready")
  for state in ["busy", "ready"] { model.input(state, "cancel", "idle") }
  add_request(edit model, "ready", "fetch", ["ok idle"])
  var tester = Tester.new(model, each(0..20)), worker = Worker { length: 30, answer: "error" }
  expect each(Kind.all).run(edit tester, edit worker, 10_000, 2s) fails Violation {
    observed: :output("error"),
    ..,
  }
}

// A job goes round its stages so many times, with a line for each, and then says "done". If its
// lines are optional, there's a silence before each.
data Job { stages: Int, rounds: Int, is_optional: Bool, chance_to_hang: F64 }

fn random_job(edit rng: random.Rng) -> Job {
  Job {
    stages: rng.between(1, 3),
    rounds: rng.between(1, 20),
    is_optional: rng.chance(0.3),
    chance_to_hang: [0.0, 0.5, 1.0][rng.below(3)],
  }
}

// A job is started by its number, and can be canceled at any stage. Once it's done, there are ten
// ways to collect it, so it has to finish ten times.
fn workshop_model(jobs: [Job]) -> Protocol {
  var model = Protocol.new("idle")
  for number, job in jobs {
    model.input("idle", "{number}", "{number} at 0")
    for stage in 0..job.stages {
      state = "{number} at {stage}"
      model.output(state, "more", "{number} at {(stage + 1) % job.stages}")
      model.input(state, "cancel", "idle")
      if job.is_optional { model.allow_silence(state) }
    }

    model.output("{number} at 0", "done", "{number} done")
    for way in 0..10 { model.input("{number} done", "collect {way}", "idle") }
  }

  model
}

data Workshop {
  jobs: List<Job>,
  rng: random.Rng,
  worker: Worker = Worker { length: 0 },
  pauses: Bool = false,
  has_paused: Bool = false,
}

Workshop is Component<Text, Text> {
  fn send(edit self, input: Text) {
    number = input.to_int() else return @worker.send("cancel")
    job = @jobs[number]
    @pauses = job.is_optional
    @worker.length = if @rng.chance(job.chance_to_hang) { endless } else { job.stages * job.rounds }
    @worker.send("start")
  }

  fn receive(edit self, patience: Duration) -> Text? {
    if patience > 0s { @has_paused = @pauses and not @has_paused }
    if @has_paused { none } else { @worker.receive(patience) }
  }
}

Workshop is Restartable<Text, Text> {
  fn restart(edit self) { @worker.restart() }
}

// The seeds are fixed, since steering is a heuristic, and a long enough search would find bad luck.
test "whatever lies beyond a job that can finish is covered, though some jobs hang" {
  seed = each(0..30)
  var rng = random.new(seed)
  jobs = List.filled_by(3, _ => random_job(edit rng))
  var tester = Tester.new(workshop_model(jobs), seed), workshop = Workshop { jobs, rng }
  summary = each(Kind.all).run(edit tester, edit workshop, 40_000, 2s)

  // Of a job that always hangs, that leaves "done" and the ways to collect it.
  expect summary.untested.size == 11 * jobs.count(job => job.chance_to_hang == 1.0)
}
