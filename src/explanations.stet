// What it means for a path through a machine to explain a history. The tracker's claims are in
// these terms, and none of this is compiled.

import ./machine { Edge, Label }

// The positions of the edges that were taken from the start, with the latest outermost.
pub spec type Path = start | step(Path, Int)

pub spec fn end_of(edges: [Edge], path: Path) -> Int {
  if path is :step(_, id) and 0 <= id < edges.size { edges[id].to } else { 0 }
}

// Each edge begins where the last one ended, and the labels that aren't hidden are the history.
pub spec fn explains(edges: [Edge], history: [Label], path: Path) -> Bool {
  :step(before, id) = path else return history.size == 0
  if not 0 <= id < edges.size or edges[id].from != end_of(edges, before) { return false }
  if edges[id].label is :hidden { return explains(edges, history, before) }
  history.last() == edges[id].label and explains(edges, history[..history.size - 1], before)
}

pub spec fn takes_edge(path: Path, id: Int) -> Bool {
  path is :step(before, last) and (last == id or takes_edge(before, id))
}

// The state is consistent with the whole history.
pub spec fn is_possible(edges: [Edge], history: [Label], state: Int) -> Bool {
  any path: Path {
    explains(edges, history, path) and end_of(edges, path) == state
  }
}

// Some explanation ends in the state, and has taken this edge, or hasn't.
pub spec fn can_end(edges: [Edge], history: [Label], state: Int, id: Int, is_taken: Bool) -> Bool {
  any path: Path {
    explains(edges, history, path)
      and end_of(edges, path) == state
      and takes_edge(path, id) == is_taken
  }
}
