// How paths, such as /s/bin/lid, form a tree.

// /s/bin/lid is within /s/bin, and /s/bin2 isn't.
pub spec fn is_within(path: Str, ancestor: Str) -> Bool {
  path == ancestor or (path.starts_with(ancestor) and path.get(ancestor.size) == '/')
}

// The path is its parent's, a slash and one name.
pub spec fn is_child(path: Str, parent: Str) -> Bool {
  path.size > parent.size
    and is_within(path, parent)
    and every at in parent.size + 1..path.size { path[at] != '/' }
}

pub fn is_inside(path: Str, ancestor: Str) -> Bool {
  claim result == is_within(path, ancestor)

  path.strip_prefix(ancestor) is some(rest) and (rest.is_empty() or rest.starts_with("/"))
}

pub proof fn within_is_transitive(inner: Str, middle: Str, outer: Str) {
  require is_within(inner, middle), is_within(middle, outer)
  claim is_within(inner, outer)
}
