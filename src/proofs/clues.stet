// Why a match has each of its pattern's clues.
part of clues

// How the parts are spelled, as far as their first star.
spec fn stem(parts: [Part]) -> [u8] {
  claim starts_at_name(result)

  part = parts.first() else return []
  match part {
    :name(name) => ['/'] + name.bytes + stem(parts[1..])
    :prefix(prefix) => ['/'] + prefix.bytes
    :any_names => []
  }
}

proof fn starts_with_stem(parts: [Part], path: [u8]) {
  require starts_at_name(path), is_match(parts, path)
  decreases parts.size
  claim stem(parts).is_prefix_of(path)

  if parts.first() is some(:name(name)) { starts_with_stem(parts[1..], after_name(path)) }
}

proof fn has_every_stem(parts: [Part], first: Int, path: [u8]) {
  require 0 <= first <= parts.size, starts_at_name(path), is_match_after_some(parts, path)
  decreases (parts.size, path.size)
  claim has_clue(path, stem(parts[first..]))

  if not is_match(parts, path) {
    has_every_stem(parts, first, after_name(path))
  } else if first == 0 {
    starts_with_stem(parts, path)
  } else if parts[0] is :any_names {
    has_every_stem(parts[1..], first - 1, path)
  } else {
    has_every_stem(parts[1..], first - 1, after_name(path))
  }
}

proof fn stem_is_a_clue(pattern: Pattern, first: Int, clue: Clue) {
  require 0 <= first <= pattern.parts.size, clue == stem(pattern.parts[first..])
  claim is_clue_of(clue, pattern)

  prove every path: Text {
    if starts_at_name(path) and is_match(pattern.parts, path) { has_clue(path, clue) }
  } by {
    has_every_stem(pattern.parts, first, path)
  }
}
