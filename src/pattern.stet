// Which paths a pattern, such as `aisle-*/**/lid`, matches. The paths are from the pattern's block,
// such as "/aisle-3/bin/lid".
part proofs/pattern

pub type Part = name(Text) | prefix(Text) | any_names

pub data Pattern { parts: List<Part> }

pub Pattern is Shown {
  fn text(self) -> Text { @parts.map(part => part.written()).join("/") }
}

fn Part.written(self) -> Text {
  match self {
    :name(name) => name
    :prefix(prefix) => "{prefix}*"
    :any_names => "**"
  }
}

// What a pattern means: `**` takes any number of names, and each other part takes one that it fits.
pub spec fn is_match(parts: [Part], path: [u8]) -> Bool {
  decreases (parts.size, 0)

  part = parts.first() else return path.is_empty()
  match part {
    :any_names => is_match_after_some(parts[1..], path)
    :name(name) => not path.is_empty()
      and first_name(path) == name.bytes
      and is_match(parts[1..], after_name(path))
    :prefix(prefix) => not path.is_empty()
      and first_name(path).starts_with(prefix)
      and is_match(parts[1..], after_name(path))
  }
}

// The parts match what's left of the path after some of its names, or none.
pub spec fn is_match_after_some(parts: [Part], path: [u8]) -> Bool {
  decreases (parts.size, 1 + path.size)

  is_match(parts, path) or (not path.is_empty() and is_match_after_some(parts, after_name(path)))
}

spec fn first_name(path: [u8]) -> [u8] {
  require not path.is_empty()

  path[1..][..path[1..].find_or_end('/')]
}

pub spec fn after_name(path: [u8]) -> [u8] {
  require not path.is_empty()

  path[1 + first_name(path).size..]
}

// After a mismatch, only the latest `**` has to try taking one more name. So this takes at most one
// step for each pair of a part and a name.
pub fn Pattern.matches(self, path: [u8]) -> Bool {
  claim result == is_match(@parts, path)

  var at = 0, rest = path

  // Where the latest `**` ends, in the parts and the path.
  var retry_at = 0, retry_rest = path[..0]
  loop {
    spec can_retry = is_match_further_on(@parts[retry_at..], retry_rest)

    invariant is_match(@parts, path) == (is_match(@parts[at..], rest) or can_retry)

    // This is why a later `**` can forget the one before it.
    invariant if can_retry { is_match_further_on(@parts[at..], rest) }

    proof after_one_part(@parts[at..], rest)
    if @parts.get(at) is some(part) {
      if part is :any_names {
        at += 1
        (retry_at, retry_rest) = (at, rest)
        continue
      }

      if not rest.is_empty() {
        end = name_end(rest)
        if part.fits(rest[1..end]) {
          (at, rest) = (at + 1, rest[end..])
          continue
        }
      }
    } else if rest.is_empty() {
      return true
    }

    if retry_rest.is_empty() { return false }
    retry_rest = retry_rest[name_end(retry_rest)..]
    (at, rest) = (retry_at, retry_rest)
  }
}

fn name_end(path: [u8]) -> Int { 1 + path[1..].find_or_end('/') }

fn Part.fits(self, name: [u8]) -> Bool {
  match self {
    :name(whole) => name == whole.bytes
    :prefix(prefix) => name.starts_with(prefix)
    :any_names => true
  }
}
