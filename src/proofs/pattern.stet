// Why only the latest `**` has to be tried again.
part of pattern

// The parts match what's left of the path after one or more of its names.
spec fn is_match_further_on(parts: [Part], path: [u8]) -> Bool {
  not path.is_empty() and is_match_after_some(parts, after_name(path))
}

// A match further on is still ahead once a part has taken a name, and a `**` can reach it.
proof fn after_one_part(parts: [Part], path: [u8]) {
  decreases path.size
  claim if parts.first() is some(part) and is_match_further_on(parts, path) {
    if part is :any_names {
      is_match(parts, path)
    } else {
      is_match_further_on(parts[1..], after_name(path))
    }
  }

  if not path.is_empty() { after_one_part(parts, after_name(path)) }
}
