// The limit on nesting is exact, however a scene nests and whatever is innermost.
import ./helpers { mistake_in, stage_of }

const limit = 1000  // This is from NOTES.md, and not from the code.

type Nesting = objects | templates | choices | objects_in_a_choice

// The last of `depth` objects, counting the scene, has the statements `innermost`.
fn nested_scene(nesting: Nesting, depth: Int, innermost: Str) -> Text {
  match nesting {
    :objects => "scene s \{ {in_objects(depth - 1, innermost)} }"
    :templates => in_templates(depth, innermost, body => body)
    :choices => in_templates(depth, innermost, in_choice)
    :objects_in_a_choice =>
      "scene s \{ use t as x } template t \{ {in_choice(in_objects(depth - 2, innermost))} }"
  }
}

fn in_objects(count: Int, body: Str) -> Text {
  "object x \{ ".repeat(count) + body + "}".repeat(count)
}

fn in_choice(body: Str) -> Text { "variant v default c \{ c \{ {body} } }" }

fn in_templates(depth: Int, innermost: Str, wrap: fn(Str) -> Text) -> Text {
  var text = "scene s \{ use t2 as x } template t{depth} \{ {wrap(innermost)} }"
  for n in 2..depth { text.add(" template t{n} \{ {wrap("use t{n + 1} as x")} }") }
  text
}

fn nested_list(depth: Int, innermost: Str) -> Text {
  "[".repeat(depth) + innermost + "]".repeat(depth)
}

test "a list is refused just if it nests past the limit" {
  depth = each(limit - 1, limit, limit + 1)
  list = nested_list(depth, each("", "1", `"a"`, "true", "false", "1, 2,"))
  expect mistake_in("scene s \{ x = {list} }")
    == if depth <= limit { "no mistake" } else { "in:1: this is nested more than 1000 deep" }
}

test "objects are refused just if they nest past the limit, which lists don't count toward" {
  depth = each(limit, limit + 1)
  text = nested_scene(each(Nesting.all), depth, each("", "x = {nested_list(limit, "1")}"))
  expect mistake_in(text)
    == if depth <= limit {
      "no mistake"
    } else {
      "in:1: this scene's objects are nested more than 1000 deep"
    }
}

test "a list that's as deep as is allowed can hold a number" {
  list = nested_list(limit, "1")
  expect stage_of("scene s \{ x = {list} }").nodes["/s"].properties["x"].winner.json() == list
}

test "nesting that would overflow the stack is refused" {
  expect mistake_in("scene s \{ " + each("object a \{".repeat(2000), "x = " + "[".repeat(2000)))
    == "in:1: this is nested more than 1000 deep"
}

test "a chain of templates that would overflow the stack is refused" {
  var text = `scene s { use t0 as x } template t1000 {}`
  for n in 0..1000 { text.add(" template t{n} \{ use t{n + 1} as x }") }
  expect mistake_in(text) == "in:1: this scene's objects are nested more than 1000 deep"
}
