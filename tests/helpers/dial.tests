// Models whose last state is far away. In each state, the request "next" leads to the next one, and
// "clear" to the first.

import ./server { Protocol, add_request }

// A request in the state with the number `at`, which leads to the one with the number `to`.
pub data Turn { at: Int, input: Str, to: Int }

// Each request gets any of these replies.
pub fn dial_model(size: Int, replies: [Str]) -> Protocol {
  custom_dial(size, [""], turn => replies.map(reply => "{reply} {turn.to}"))
}

// Each number has a state in every row, whose name is the row's and then the number. The replies
// are written as for add_request.
pub fn custom_dial(size: Int, rows: [Str], replies_to: fn(Turn) -> List<Text>) -> Protocol {
  var model = Protocol.new("{rows[0]}0")
  for at in 0..size {
    for row in rows {
      for (input, to) in [("next", (at + 1) % size), ("clear", 0)] {
        for reply in replies_to(Turn { at, input, to }) {
          add_request(edit model, "{row}{at}", input, [reply])
        }
      }
    }
  }

  model
}
