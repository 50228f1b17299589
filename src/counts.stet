// Only a count that has reached 2^56 overflows, and no test lives that long. But nothing proves it,
// so the claims that a `record_` call never panics let off this function, and nothing else.
pub fn increment(edit count: Size) { count += 1 }
