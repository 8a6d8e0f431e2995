// Files a block's patterns by their clues, so that a path is only tried against those that have a
// chance. A clue is some text that's in every path that its pattern matches. So `a0-17/*/lid` has
// the clues "/a0-17/" and "/lid", and is filed by the one that fewer of the block's patterns share.
import ./pattern { Clue, has_clue }
import ./syntax { PatternEdit }

// Trying this many patterns on a path is about as quick as looking for their clues in it.
const few = 8

pub type Patterns {
  pub readonly all: List<PatternEdit> = [],  // These are in the order that they're written.
  pub readonly clues: List<Clue> = [],       // Each of them has one. The empty clue is in any path.
  by_clue: Map<Clue, List<Int>> = Map(),     // These are indexes into `all`.
  clue_sizes: Set<Size> = Set(),
}
  claim @clues.size == @all.size
  claim every at in 0..@all.size { @all[at].pattern.implies(@clues[at]) }
  claim every at, clue in @clues { @by_clue.get(clue) is some(group) and group.has(at) }
  claim every _, group in @by_clue {
    every at in group { 0 <= at < @all.size }
  }
  claim every clue in @clues { clue.is_empty() or @clue_sizes.has(clue.size) }

pub fn Patterns.new() -> Patterns { Patterns {} }

pub fn Patterns.of(take statements: List<PatternEdit>) -> Patterns {
  var sharers = Map<Clue, Int>()
  for statement in statements {
    for clue in statement.pattern.clues() { sharers.increment(clue) }
  }

  are_few = statements.size <= few
  var patterns = Patterns.new()
  for statement in take statements {
    clues = if are_few { [] } else { statement.pattern.clues() }
    patterns.add(statement, clues.min_by(clue => (sharers[clue], -clue.size)) else [])
  }

  patterns
}

fn Patterns.add(edit self, take statement: PatternEdit, clue: Clue) {
  proved require statement.pattern.implies(clue)

  @by_clue.get_or_insert(clue, []).push(@all.size)
  if not clue.is_empty() { @clue_sizes.add(clue.size) }
  @clues.push(clue)
  @all.push(statement)
}

// Returns the patterns' clues that are in `path`, once for each place.
pub fn Patterns.clues_in(self, path: [u8]) -> List<[u8]> {
  from path
  claim every clue in @clues {
    if has_clue(path, clue) { result.has(clue) }
  }

  var found = List<[u8]>()
  if @by_clue.has("") { found.push("") }
  if @clue_sizes.is_empty() { return found }
  for start in 0..path.size {
    invariant every clue in @clues {
      if clue.is_empty() or any at in 0..start { path[at] == '/' and appears_at(path, clue, at) } {
        found.has(clue)
      }
    }

    if path[start] != '/' { continue }
    spec before = found
    for size in @clue_sizes {
      invariant every clue in before { found.has(clue) }
      invariant every clue in @clues {
        if not clue.is_empty() and not _rest.has(clue.size) and appears_at(path, clue, start) {
          found.has(clue)
        }
      }

      if path.slice(start, start + size) is some(text) and @by_clue.has(text) { found.push(text) }
    }
  }

  found
}

// Returns the indexes of the patterns whose clues are in `path`, in order.
pub fn Patterns.candidates(self, path: [u8]) -> List<Int> {
  claim every at, clue in @clues {
    if has_clue(path, clue) { result.has(at) }
  }

  claim are_indexes_in_order(result, @all.size)

  var found = List<Int>()
  clues = @clues_in(path)
  for count, clue in clues {
    invariant every at, done in @clues {
      if clues[..count].has(done) { found.has(at) }
    }

    invariant every at in found { 0 <= at < @all.size }

    found.extend(@by_clue[clue])
  }

  found.sort()
  found.dedup()
  found
}

pub spec fn are_indexes_in_order(indexes: [Int], size: Int) -> Bool {
  every later, index in indexes {
    0 <= index < size and every earlier in 0..later { indexes[earlier] < index }
  }
}
