import livespec { Component }

// It always has this to say to someone who waits, and ignores its inputs.
pub data Parrot { says: Text? = none, inputs: Int = 0 }

pub Parrot is Component<Text, Text> {
  fn send(edit self, _input: Text) { @inputs += 1 }

  fn receive(edit self, patience: Duration) -> Text? {
    if patience > 0s { @says } else { none }
  }
}
