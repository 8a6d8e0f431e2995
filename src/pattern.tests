fn pattern_of(written: Str) -> Pattern {
  Pattern {
    parts: written.split('/').map(word => if word == "**" {
      Part.any_names
    } else if word.strip_suffix("*") is some(prefix) {
      Part.prefix(prefix)
    } else {
      Part.name(word)
    }),
  }
}

const paths: List<Text> = ["/b", "/b-1", "/ab", "/b/lid", "/b/lid2", "/b/x/lid", "/lid", "/lid/b"]

fn matched_by(written: Str) -> List<Text> {
  paths.filter(path => pattern_of(written).matches(path))
}

test "a star stands for the rest of one name" {
  expect matched_by("*") == ["/b", "/b-1", "/ab", "/lid"]
  expect matched_by("b*") == ["/b", "/b-1"]
  expect matched_by("*/lid") == ["/b/lid"]
  expect matched_by("b/lid*") == ["/b/lid", "/b/lid2"]
}

test "two stars stand for any number of names, or none" {
  expect matched_by("**") == paths
  expect matched_by(each("**/lid", "**/**/lid")) == ["/b/lid", "/b/x/lid", "/lid"]
  expect matched_by("b/**") == ["/b", "/b/lid", "/b/lid2", "/b/x/lid"]
  expect matched_by("b/**/lid") == ["/b/lid", "/b/x/lid"]
  expect matched_by("**/*/*") == ["/b/lid", "/b/lid2", "/b/x/lid", "/lid/b"]
}

test "a near miss doesn't hide a later match" {
  expect pattern_of("**/a/a/b").matches("/a/a/a/b")
  expect pattern_of("**/a/**/a/b").matches("/a/b/a/b/a/b")
  expect not pattern_of("**/a/**/a/b").matches("/b/a/b")
}

test "many stars don't make a deep path slow" {
  expect not pattern_of("**/a/".repeat(200) + "b").matches("/a".repeat(1000))
}

expect "{pattern_of("a/b*/**/*")}" == "a/b*/**/*"
