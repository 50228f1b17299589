// Tests two job servers against one model. The second has a bug.
import livespec { Component, Model, Tester }

type State = idle | asked | cached | computing | holding | fetched
type Request = submit | fetch
type Reply = accepted | busy | answer | heartbeat

fn job_model() -> Model<State, Request, Reply> {
  var model = Model<State, Request, Reply>.new(:idle)

  // An idle server may send heartbeats, but doesn't have to.
  model.output(:idle, :heartbeat, :idle)
  model.allow_silence(:idle)

  // It may turn a job down. If it doesn't, nobody can see whether it used its cache.
  model.input(:idle, :submit, :asked)
  model.output(:asked, :busy, :idle)
  model.output(:asked, :accepted, :cached)
  model.output(:asked, :accepted, :computing)
  model.hidden(:cached, :holding)
  model.hidden(:computing, :holding)

  // A fetch has to be answered.
  model.input(:holding, :fetch, :fetched)
  model.output(:fetched, :answer, :idle)
  model
}

type Server { loses_every_third_job: Bool, jobs: Int = 0, replies: Deque<Reply> = Deque() }

// A real connection would write to a socket or a pipe here, and wait for as long as patience says.
Server is Component<Request, Reply> {
  fn send(edit self, request: Request) {
    match request {
      :submit => {
        @jobs += 1
        @replies.push_back(:accepted)
      }
      :fetch => if not (@loses_every_third_job and @jobs % 3 == 0) {
        @replies.push_back(:answer)
        @replies.push_back(:heartbeat)
      }
    }
  }

  fn receive(edit self, _patience: Duration) -> Reply? { @replies.pop_front() }
}

fn main() {
  for has_bug in [false, true] {
    var tester = Tester.new(job_model()), server = Server { loses_every_third_job: has_bug }
    summary = tester.run(edit server, steps: 100, patience: 200ms) catch violation {
      Console.print("FAILED: {violation}")
      continue
    }

    Console.print("passed: {summary}")
  }
}
