// A Server whose calls take time on the simulated clock.

import livespec { Component, Restartable }
import sim
import ./server { Protocol, RestartFailed, Server }

pub type Request = send(Text) | receive(Duration) | restart

// A call, and how long after the Timed was made it began.
pub data Call { request: Request, at: Duration }

pub data Timed {
  server: Server,
  start: MonotonicTime,
  send_time: Duration = 0s,
  reply_time: Duration = 0s,
  restart_time: Duration = 0s,
  // A receive that finds nothing takes all the time that it's given.
  waits_in_full: Bool = false,
  calls: List<Call> = [],
}

pub fn Timed.new(take server: Server) -> Timed {
  sim.set_max_delay(0ms)
  Timed { server, start: Clock.monotonic() }
}

pub fn Timed.elapsed(self) -> Duration { Clock.monotonic() - @start }

// No call began once this much time had passed, or was asked to wait past then.
pub fn Timed.was_kept_to(self, limit: Duration) -> Bool {
  @calls.all(call => {
    wait = if call.request is :receive(patience) { patience } else { 0s }
    call.at < limit and call.at + wait <= limit
  })
}

fn Timed.note(edit self, request: Request) { @calls.push(Call { request, at: @elapsed() }) }

fn spend(time: Duration) {
  if time > 0s { sim.sleep(time) }
}

pub Timed is Component<Text, Text> {
  fn send(edit self, input: Text) {
    @note(:send(input))
    spend(@send_time)
    @server.send(input)
  }

  fn receive(edit self, patience: Duration) -> Text? {
    @note(:receive(patience))
    reply = @server.receive(patience)
    if reply is not none { spend(@reply_time) } else if @waits_in_full { spend(patience) }
    reply
  }
}

pub Timed is Restartable<Text, Text> {
  fn restart(edit self) fails RestartFailed {
    @note(:restart)
    spend(@restart_time)
    @server.restart()
  }
}

pub fn ticker() -> Protocol {
  var model = Protocol.new("on")
  model.output("on", "tick", "on")
  model
}

// Says "tick" nine times, and then "boom". Each takes 100 ms.
pub fn time_bomb() -> Timed {
  var model = Protocol.new("0")
  for at in 0..10 {
    model.output("{at}", if at < 9 { "tick" } else { "boom" }, "{at + 1}")
  }

  Timed { ..Timed.new(Server.new(model)), reply_time: 100ms }
}
