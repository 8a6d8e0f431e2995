// Narrows down which of a block's patterns may match which paths, since trying each of thousands on
// every path would take minutes.
//
// A clue is some text that's in every path that its pattern matches. So `a0-17/*/lid` could have
// "/a0-17/" or "/lid", and gets the one that fewer of the block's patterns share.
//
// The search runs both ways, because patterns act at two different times:
// - A copy's variants are chosen before it's declared, when later paths aren't known yet. So
//   `candidates` goes from that one path to the patterns that may select in it or remove it.
// - A block's edits are applied when all of its paths are known. They go a pattern at a time, in
//   the order that they're written, which decides the mistake that's reported and the removal
//   that's blamed. So `Places` goes from a pattern to the paths that it may match.
part proofs/clues

import ./pattern { Part, Pattern, after_name, is_match, is_match_after_some }
import ./scope { Scope }
import ./stage { Stage, contents_follow }
import ./syntax { PatternEdit }
import ./tree { is_within }

// Trying this many patterns on a path is about as quick as looking for their clues in it.
const few = 8

pub type Clue = List<u8>  // The empty clue is in any path.

// The path has this text, starting at one of its slashes.
spec fn has_clue(path: [u8], clue: [u8]) -> Bool {
  clue.is_empty()
    or any start in 0..path.size { path[start] == '/' and appears_at(path, clue, start) }
}

// Every path that the pattern matches has this clue.
spec fn is_clue_of(clue: Clue, pattern: Pattern) -> Bool {
  opaque
  every path: Text {
    if starts_at_name(path) and is_match(pattern.parts, path) { has_clue(path, clue) }
  }
}

spec fn starts_at_name(path: [u8]) -> Bool { path.is_empty() or path[0] == '/' }

// Returns each stretch of the pattern that has no star, as a path would spell it.
fn possible_clues(pattern: Pattern) -> List<Clue> {
  claim every clue in result { is_clue_of(clue, pattern) }

  var clues = List<Clue>()
  for first in 0..pattern.parts.size {
    if first > 0 and pattern.parts[first - 1] is :name(_) { continue }
    clue = text_before_star(pattern.parts[first..]).into_bytes()
    proof stem_is_a_clue(pattern, first, clue)
    if not clue.is_empty() { clues.push(clue) }
  }

  clues
}

fn text_before_star(parts: [Part]) -> Text {
  claim result == stem(parts)

  var text = ""
  for part in parts {
    match part {
      :name(name) => text.add("/{name}")
      :prefix(prefix) => return "{text}/{prefix}"
      :any_names => break
    }
  }

  text
}

// A block's patterns, filed by their clues.
pub type Patterns {
  pub readonly all: List<PatternEdit> = [],  // These are in the order that they're written.
  by_clue: Map<Clue, List<Int>> = Map(),     // These are indexes into `all`.
  clue_sizes: Set<Size> = Set(),
}
  claim every statement in @all { is_clue_of(statement.clue, statement.pattern) }
  claim every at, statement in @all {
    @by_clue.get(statement.clue) is some(group) and group.has(at)
  }
  claim every _, group in @by_clue {
    every at in group { 0 <= at < @all.size }
  }
  claim every clue, _ in @by_clue { clue.is_empty() or @clue_sizes.has(clue.size) }

pub fn Patterns.new() -> Patterns { Patterns {} }

// Gives each statement its clue.
pub fn Patterns.of(take statements: List<PatternEdit>) -> Patterns {
  var sharers = Map<Clue, Int>()
  for statement in statements {
    for clue in possible_clues(statement.pattern) { sharers.increment(clue) }
  }

  are_few = statements.size <= few
  var patterns = Patterns.new()
  for statement in take statements {
    clues = if are_few { [] } else { possible_clues(statement.pattern) }
    rarest = clues.min_by(clue => (sharers[clue], -clue.size)) else []
    patterns.add(PatternEdit { ..statement, clue: rarest })
  }

  patterns
}

fn Patterns.add(edit self, take statement: PatternEdit) {
  proved require is_clue_of(statement.clue, statement.pattern)

  @by_clue.get_or_insert(statement.clue, []).push(@all.size)
  if not statement.clue.is_empty() { @clue_sizes.add(statement.clue.size) }
  @all.push(statement)
}

// Returns the patterns' clues that are in `path`, once for each place.
fn Patterns.clues_in(self, path: [u8]) -> List<[u8]> {
  from path
  claim every statement in @all {
    if has_clue(path, statement.clue) { result.has(statement.clue) }
  }

  var found = List<[u8]>()
  if @by_clue.has("") { found.push("") }
  if @clue_sizes.is_empty() { return found }
  for start in 0..path.size {
    invariant every clue, _ in @by_clue {
      if clue.is_empty() or any at in 0..start { path[at] == '/' and appears_at(path, clue, at) } {
        found.has(clue)
      }
    }

    if path[start] != '/' { continue }
    spec before = found
    for size in @clue_sizes {
      invariant every clue in before { found.has(clue) }
      invariant every clue, _ in @by_clue {
        if not clue.is_empty() and not _rest.has(clue.size) and appears_at(path, clue, start) {
          found.has(clue)
        }
      }

      if path.slice(start, start + size) is some(text) and @by_clue.has(text) { found.push(text) }
    }
  }

  found
}

// Returns the indexes of the patterns whose clues are in `path`, in order.
fn Patterns.with_clues_in(self, path: [u8]) -> List<Int> {
  claim every at, statement in @all {
    if has_clue(path, statement.clue) { result.has(at) }
  }

  claim are_indexes_in_order(result, @all.size)

  var found = List<Int>()
  clues = @clues_in(path)
  for count, clue in clues {
    invariant every at, statement in @all {
      if clues[..count].has(statement.clue) { found.has(at) }
    }

    invariant every at in found { 0 <= at < @all.size }

    found.extend(@by_clue[clue])
  }

  found.sort()
  found.dedup()
  found
}

pub spec fn are_indexes_in_order(indexes: [Int], size: Int) -> Bool {
  every later, index in indexes {
    0 <= index < size and every earlier in 0..later { indexes[earlier] < index }
  }
}

// Returns the indexes of the block's patterns that may match this object, or one that it's inside.
pub fn candidates(scope: Scope, object: Str) -> List<Int> {
  claim are_candidates(result, scope, object)
    and are_indexes_in_order(result, scope.edits.patterns.all.size)

  if scope.edits.patterns.all.is_empty() { return [] }
  subpath = scope.subpath(object) else return []
  scope.edits.patterns.with_clues_in(subpath)
}

spec fn are_candidates(indexes: [Int], scope: Scope, object: Text) -> Bool {
  every at, statement in scope.edits.patterns.all {
    every outer: Text {
      if is_within(object, outer) and scope.is_matched(statement.pattern, outer) { indexes.has(at) }
    }
  }
}

// For each of a block's clues, the positions on the stage of the paths that have it, in order.
// They hold until a node is added, since a removed one keeps its position.
pub type Places = Map<Clue, List<Int>>

pub fn places_on(stage: Stage, scope: Scope) -> Places {
  claim has_every_match(result, stage.paths(), scope)

  if scope.edits.patterns.all.is_empty() { return Map() }

  // The block's object is the one being expanded, so only its contents follow it.
  first = stage.nodes.position(scope.path) else panic("a block's object is declared before it")
  var places: Places = Map()
  proof contents_follow(stage, first)
  for at in first..stage.nodes.size {
    invariant every done in 0..at { is_filed(places, scope, stage.nodes.key_at(done), done) }

    subpath = scope.subpath(stage.nodes.key_at(at)) else continue
    clues = scope.edits.patterns.clues_in(subpath)
    spec before = places
    for count, clue in clues {
      invariant every done in clues[..count] { is_listed(places, done, at) }
      invariant every other: Clue {
        every place: Int {
          if is_listed(before, other, place) { is_listed(places, other, place) }
        }
      }

      edit positions = places.get_or_insert(clue, [])
      if positions.last() != at { positions.push(at) }
    }
  }

  places
}

// Each match of each of the block's patterns is listed under that pattern's clue.
pub spec fn has_every_match(places: Places, paths: [Text], scope: Scope) -> Bool {
  every at, path in paths { is_filed(places, scope, path, at) }
}

spec fn is_filed(places: Places, scope: Scope, path: Text, at: Int) -> Bool {
  every statement in scope.edits.patterns.all {
    if scope.is_matched(statement.pattern, path) { is_listed(places, statement.clue, at) }
  }
}

spec fn is_listed(places: Places, clue: Clue, at: Int) -> Bool {
  places.get(clue) is some(positions) and positions.has(at)
}
