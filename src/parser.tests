fn parse_text(text: Str) -> List<Definition> { parse(Source { name: "in", text }) }

// This only parses, so a text needn't define what it names, as it must for `helpers.mistake_in`.
fn syntax_error_in(text: Str) -> Text {
  _ = parse_text(text) catch mistake { return mistake.report() }
  "no mistake"
}

fn value_as_json(written: Str) -> Text {
  parse_text("scene s \{ x = {written} }")[0].body.edits.assignments.value_at(0).new_value.json()
}

test "a scene has properties and nested objects" {
  scenes = parse_text("""
    # A comment.
    scene room \{
      lit = true; object floor
      object table \{ object leg \{ mass = 2 } }  # Another.
    }
    """)
  expect scenes.map(scene => scene.name) == ["room"]
  body = scenes[0].body
  expect body.edits.assignments.keys() == [Target { object: "", name: "lit" }]
  expect body.children.map(child => child.name) == ["floor", "table"]
  expect body.children[1].body.children[0].location == Location { file: "in", line: 4 }
}

test "a file may have a byte-order mark and Windows line endings" {
  expect parse_text("\u{feff}scene a \{\r\n}\r\nscene b \{}\r\n")[1].location.line == 3
}

test "a keyword can be a property's name" {
  expect parse_text("scene s \{ object = 1 }")[0].body.edits.assignments.key_at(0).name == "object"
}

expect value_as_json(`[1,-2.50 , [true,false], "a#b",]`) == `[1, -2.50, [true, false], "a#b"]`
expect value_as_json("[]") == "[]"

test "any text can be a value" (text: Text) {
  expect value_as_json(json.quote(text)) == json.quote(text)
}

test "a syntax error says where it is and what was expected" {
  expect syntax_error_in("\nroom \{}") == "in:2: expected `template` or `scene`, but found `room`"
  expect syntax_error_in("scene") == "in:1: expected a name, but found the end of the file"
  expect syntax_error_in("scene s \{\nobject a/b }") == "in:2: expected a name, but found `a/b`"
  expect syntax_error_in("scene s \{\nobject a \{}\n") == "in:1: this `\{` isn't closed"
  expect syntax_error_in("scene s (") == "in:1: expected `\{`, but found `(`"
  expect syntax_error_in(`scene s { use t x }`) == "in:1: expected `as`, but found `x`"
  expect syntax_error_in(`scene s { mass 1 }`)
    == "in:1: expected `object`, `use`, `joint`, `remove`, `select`, `add`, or a property and `=`, but found `mass`"
  expect syntax_error_in("scene s \{ x = [1 2] }") == "in:1: expected `,` or `]`, but found `2`"
  expect syntax_error_in("scene s \{ x = \"a\n\" }") == "in:1: this string isn't closed"
  expect syntax_error_in(`scene s { x = "\q" }`)
    == "in:1: this string has a bad escape or a control character"
  expect syntax_error_in("scene s \{ x = red }")
    == "in:1: expected a number, a quoted string, true, false or a list, but found `red`"
}

expect syntax_error_in("scene s \{ x = 1\nx = 2 }") == "in:2: this block already sets that at in:1"

test "`add` is checked like any setting" {
  (first, second) = (each("", "add "), each("", "add "))
  expect syntax_error_in("scene s \{ {first}a.x = 1\n{second}a.x = 2 }")
    == "in:2: this block already sets that at in:1"
  expect syntax_error_in(`scene s { add position = 1 }`)
    == "in:1: `position` has to be a list of three numbers"
  expect syntax_error_in(`scene s { add x 1 }`) == "in:1: expected `=`, but found `1`"
  expect syntax_error_in(`scene s { add }`)
    == "in:1: expected a property, such as `mass` or `bin/lid.mass`, but found `}`"
}

expect read_target("bin/lid.color") == Target { object: "/bin/lid", name: "color" }

test "a path can't lead out of its block" {
  expect read_target(each("../a.x", "/a.x", "a/../b.x", "a//b.x", "a/.x", ".x", "a.", "a/b"))
    is none
}

test "a variant has distinct choices, and one of them is its default" {
  expect syntax_error_in(`template t { variant v default c { a; b } }`)
    == "in:1: the default `c` isn't one of the choices"
  expect syntax_error_in(`template t { variant v default a { a; a } }`)
    == "in:1: `v` already has a choice `a`"
  expect syntax_error_in(`template t { variant v default a { a } variant v default a { a } }`)
    == "in:1: variant `v` is already declared at in:1"
  expect syntax_error_in(each(`scene s { variant v`, `template t { object o { variant v`))
    == "in:1: a variant has to be directly inside a template"
}

test "a selection is made once in a block, and from outside its template" {
  expect syntax_error_in(`scene s { select a.v = x; select a.v = y }`)
    == "in:1: this block already selects that at in:1"
  own = each(
    `template t { select v = a }`,
    `template t { variant w default a { a { select v = a } } }`,
  )
  expect syntax_error_in(own) == "in:1: `v` can only be selected where its template is used"
}

const misplaced = "a statement belongs inside a choice or outside the variant"

test "a statement that's one line too high doesn't vanish among the choices" {
  (word, rest) = each(("object", `handle { mass = 0.1 }`), ("remove", "lid"))
  expect syntax_error_in("""
    template bin \{
      variant size default small \{
        small \{ mass = 0.4 }
        large \{ mass = 0.9 }
        {word} {rest}
      }
    }
    scene room \{ use bin as b }
    """)
    == "in:5: `{word}` is among the choices of `size`, but {misplaced}"
}

// No word is reserved, so each of these is a name too.
const words: List<Text> = [
  "object", "use", "joint", "remove", "select", "variant", "add", "default", "as", "from", "to",
  "lid",
]

// Every form of statement.
fn statements_about(name: Str) -> List<Text> {
  children: List<Text> = ["object {name}", "use {name} as b", "joint {name} from a to b"]
  children + children.map(child => "{child} \{ mass = 1 }") + [
    "remove {name}",
    "remove {name}/a",
    "remove **/{name}",
    "variant {name} default a \{ a; b }",
    "select {name}.size = a",
    "select {name} = a",
    "select {name}*.size = a",
    "{name} = 1",
    "{name}.mass = true",
    "add {name} = 1",
    "add {name}.mass = true",
    "{name}*.mass = true",
    "add */{name}.mass = true",
  ]
}

fn variant_with(choices: Str) -> Text { "template t \{ variant v default c \{{choices}} }" }

test "no statement is taken for choices, whatever it names and whatever is around it" {
  (before, after) = each(("", " c"), ("c", ""), ("c;", ";"), ("c \{}", "\nd \{}"), ("use;", "; c"))
  for statement in words.flat_map(word => statements_about(word)) {
    expect syntax_error_in(variant_with("{before}\n{statement}{after}")).starts_with("in:2: ")
    spread = statement.replace(" ", " # A comment.\n")
    expect syntax_error_in(variant_with("{before}\n{spread}{after}")) != "no mistake"
  }
}

test "any word can name a choice, though one that starts a statement needs a brace or a semicolon" {
  (word, gap) = (each(words), each(" ", "\n", " # \{\n"))
  (next, more) = each(("", 0), (";", 0), ("\{ mass = 1 }", 0), ("; d", 1), ("d", 1), ("d \{}", 1))
  text = variant_with("c\n{word}{gap}{next}")
  if word is "object" | "use" | "joint" | "remove" | "variant" and next.starts_with("d") {
    expect syntax_error_in(text) == "in:2: `{word}` is among the choices of `v`, but {misplaced}"
  } else {
    expect parse_text(text)[0].variants["v"].choices.keys() == ["c", word, "d"][..2 + more]
  }
}

test "a misspelled statement among the choices, or a choice of two words, is two choices" {
  (first, second) = each(("objet", "handle"), ("extra", "large"))
  variant = parse_text(variant_with("c; {first} {second} \{ mass = 1 }"))[0].variants["v"]
  expect variant.choices.keys() == ["c", first, second]
}

test "a star ends a name in a path, or is one of a name's only two" {
  statement = each("PATH.x = 1", "add PATH.x = 1", "remove PATH", "select PATH.v = a")
  good = each("*", "a*", "**", "**/**", "a-*/**/b/*")
  expect syntax_error_in("scene s \{ {statement.replace("PATH", good)} }") == "no mistake"
  for bad in ["*a", "a*b", "a**", "**a", "***", "*a*", "*/", "/*", "*//a", "../*", "a+*"] {
    report = syntax_error_in("scene s \{\n{statement.replace("PATH", bad)} }")
    expect report.starts_with("in:2: expected ") and report.contains("but found `{bad}")
  }
}

test "a star can't be anywhere else" {
  statement = each(
    "* = 1",
    "x* = 1",
    "a.* = 1",
    "*.x* = 1",
    "x = *",
    "object a*",
    "use t* as a",
    "use t as a*",
    "joint j* from a to b",
    "joint j from a* to b",
    "joint j from a to **/b",
    "select a.v = *",
    "variant v default a \{ a; b* }",
  )
  expect syntax_error_in("template t \{\n{statement} }").starts_with("in:2: expected ")
}

expect syntax_error_in(`scene s { *.position = 1 }`)
  == "in:1: `position` has to be a list of three numbers"

// Every form of child, without its block.
const headings: List<Text> = [
  "object o",
  "use t as o",
  "use t as o count 1 step [1, 0, 0]",
  "joint o from a to b/c",
  "joint o from a to .",
]

// Every kind of block that can have children.
const holders: List<Text> = [
  `scene s { HERE }`,
  `template t { HERE }`,
  `scene s { object p { HERE } }`,
  `scene s { use t as p { HERE } }`,
  `template t { variant v default c { c { HERE } } }`,
]

test "no statement can follow a child with no block, on the line where that ends" {
  (holder, inside) = (each(holders), each(" ", "\n", " # ;\r\n"))
  heading = each(headings).replace(" ", inside)
  for gap in [" ", "\t", " \r "] {
    for statement in (words + ["count", "step"]).flat_map(word => statements_about(word)) {
      report = syntax_error_in(holder.replace("HERE", "{heading}{gap}{statement}"))
      expect report.starts_with("in:{heading.lines().size}: ") and report.contains("braces")
    }
  }
}

test "a statement can follow a child's block, a semicolon or the end of its line" {
  (holder, heading) = (each(holders), each(headings))
  gap = each(";", " ; ", "\n", "\r\n", "# x = 1\n", " \{} ", "\n\{} ", " # x\n\n\{}", "\n; ")
  for statement in statements_about("count") {
    // Some of them don't belong in this holder, whatever comes before them.
    alone = "\n".repeat(gap.count("\n")) + statement
    expect syntax_error_in(holder.replace("HERE", "{heading}{gap}{statement}"))
      == syntax_error_in(holder.replace("HERE", alone))
  }
}
