// A server that can be restarted, and some models for it to follow.

import livespec { Component, Event, Model, Restartable, Transition }
import random

pub type Protocol = Model<Text, Text, Text>
pub type Session = List<Event<Text, Text>>

pub data RestartFailed {}

// Adds an input to a state of its own, which gives one of the replies. A reply may be followed by
// the state that it leads to, as in "250 helo", and otherwise leads back.
pub fn add_request(edit model: Protocol, from: Str, input: Str, replies: [Str]) {
  model.input(from, input, "{from}.{input}")
  for reply in replies {
    (output, to) = reply.cut(' ')
    model.output("{from}.{input}", output, to else from)
  }
}

pub fn getting(replies: [Str]) -> Protocol {
  var model = Protocol.new("idle")
  add_request(edit model, "idle", "get", replies)
  model
}

// Each of these inputs leads from the start to the same state, and nothing leads back.
pub fn one_way(inputs: [Str], to: Str) -> Protocol {
  var model = Protocol.new("new")
  for input in inputs { model.input("new", input, to) }
  model
}

pub fn mail_model(may_close: Bool) -> Protocol {
  var model = Protocol.new("greet")
  model.output("greet", "220", "new")
  for state in ["new", "helo", "mail", "rcpt"] {
    if may_close { add_request(edit model, state, "QUIT", ["221 closed"]) }
    add_request(edit model, state, "NOOP", ["250"])
    add_request(edit model, state, "HELO", ["250 helo"])
    add_request(edit model, state, "RSET", [if state == "new" { "250" } else { "250 helo" }])
    for (input, states, replies) in mail_steps() {
      add_request(edit model, state, input, if states.has(state) { replies } else { ["503"] })
    }
  }

  add_request(edit model, "data", "DOT", ["250 helo", "452 helo"])
  if may_close { model.output("data.DOT", "421", "closed") }
  model
}

// The requests that only some states accept, with those states and their replies.
fn mail_steps() -> List<(Str, List<Str>, List<Str>)> {
  [
    ("MAIL", ["helo"], ["250 mail", "451"]),
    ("RCPT", ["mail", "rcpt"], ["250 rcpt", "450"]),
    ("DATA", ["rcpt"], ["354 data"]),
  ]
}

// How a server departs from its model.
pub type Fault =
  | no_fault
  | fails_get(Int)
  | ignores_get(Int)
  | stalls_in_second_session
  | says_no_in_sessions(Int)
  | fails_three_recipients
  | starts_cold

// Follows a model that has no hidden moves, and keeps what passed in each of its sessions. It takes
// the first transition that it may, unless it has an rng.
pub data Server {
  moves: List<Transition<Text, Text, Text>>,
  state: Text,
  fault: Fault,
  rng: random.Rng? = none,
  can_restart: Bool = true,
  // It only gives an output to a receive that waits.
  is_distant: Bool = false,
  recipients: Int = 0,
  session: Session = [],
  earlier: List<Session> = [],
}

pub fn Server.new(model: Protocol, fault: Fault = :no_fault) -> Server {
  moves = model.transitions()
  Server { moves, state: moves.first()?.from else "", fault }
}

pub fn distant_server(model: Protocol) -> Server {
  Server { ..Server.new(model), is_distant: true }
}

pub fn Server.restarts(self) -> Size { @earlier.size }

fn Server.reply(edit self) -> Text? {
  moves = @moves.filter(move => move.from == @state and move.action is :output(_))
  move = try if edit @rng is some(rng) { rng.choice(moves) } else { moves.first() }
  :output(output) = move.action else panic("these are all outputs")
  @state = move.to
  if move.to == "mail" { @recipients = 0 }
  if move.from.ends_with(".RCPT") and output == "250" { @recipients += 1 }
  is_get = move.from.ends_with(".get")
  match @fault {
    :fails_get(count) if is_get and @count("get") == count => "error"
    :ignores_get(count) if is_get and @count("get") == count => none
    :starts_cold if is_get and @count("put") == 0 => "cold"
    :starts_cold if is_get and @count("get") == 3 => "error"
    :fails_three_recipients if output == "354" and @recipients >= 3 => "500"
    :stalls_in_second_session if @restarts() == 1 and output == "done" => none
    :says_no_in_sessions(count) if @restarts() < count => "no"
    else => output
  }
}

// How often it has been sent this input since its last start.
fn Server.count(self, input: Str) -> Int {
  @session.count(event => event is :input(sent) and sent == input)
}

pub Server is Component<Text, Text> {
  fn send(edit self, input: Text) {
    move = @moves.first_where(move => move.from == @state and move.action == :input(input)) else {
      panic("state {@state} wasn't ready for {input}")
    }

    @state = move.to
    @session.push(:input(input))
  }

  fn receive(edit self, patience: Duration) -> Text? {
    if @is_distant and patience == 0s { return none }
    reply = @reply()
    if reply is some(output) {
      @session.push(:output(output))
    } else if patience > 0s {
      @session.push(:silence)
    }

    reply
  }
}

pub Server is Restartable<Text, Text> {
  fn restart(edit self) fails RestartFailed {
    if not @can_restart { fail RestartFailed {} }
    @state = @moves[0].from
    @earlier.push(replace(edit @session, []))
  }
}
