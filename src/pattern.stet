// Which paths a pattern, such as `aisle-*/**/lid`, matches. The paths are from the pattern's block,
// such as "/aisle-3/bin/lid".

pub type Part = name(Text) | prefix(Text) | any_names

pub data Pattern { parts: List<Part> }

pub Pattern is Shown {
  fn text(self) -> Text { @parts.map(part => part.written()).join("/") }
}

fn Part.written(self) -> Text {
  match self {
    :name(name) => name
    :prefix(prefix) => "{prefix}*"
    :any_names => "**"
  }
}

// After a mismatch, only the latest `**` has to try taking one more name. So this takes at most one
// step for each pair of a part and a name.
pub fn Pattern.matches(self, path: [u8]) -> Bool {
  var at = 0, rest = path

  // Where the latest `**` ends, in the parts and the path.
  var retry_at = 0, retry_rest = path[..0]
  loop {
    if @parts.get(at) is some(part) {
      if part is :any_names {
        at += 1
        (retry_at, retry_rest) = (at, rest)
        continue
      }

      if not rest.is_empty() {
        end = name_end(rest)
        if part.fits(rest[1..end]) {
          (at, rest) = (at + 1, rest[end..])
          continue
        }
      }
    } else if rest.is_empty() {
      return true
    }

    if retry_rest.is_empty() { return false }
    retry_rest = retry_rest[name_end(retry_rest)..]
    (at, rest) = (retry_at, retry_rest)
  }
}

fn name_end(path: [u8]) -> Int { 1 + path[1..].find_or_end('/') }

fn Part.fits(self, name: [u8]) -> Bool {
  match self {
    :name(whole) => name == whole.bytes
    :prefix(prefix) => name.starts_with(prefix)
    :any_names => true
  }
}
