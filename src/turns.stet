// When there's no telling how long something needs, it's allowed 1, 2, 1, 4, 1, 2, 1, 8… times its
// least length, which gives each length the same share of the steps.

pub type Turns { turn: Size = 1 }

pub fn Turns.new() -> Turns { Turns {} }

// How many times the least length this turn is allowed, which is its lowest set bit.
pub fn Turns.factor(self) -> Int { @turn & -@turn }

pub fn Turns.advance(edit self) { @turn += 1 }
