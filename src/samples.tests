// Makes random scenes for the model, and writes them in the scene language. Most paths are taken
// from what's really there, so that many scenes are valid and many overrides collide.
import random
import ./model { Assign, Body, Kind, Names, Part, Remove, Row, Select, Template, Thing, Variant }

pub data Sample { templates: List<Template>, scene: Body }

type Maker { rng: random.Rng, templates: List<Template> = [], last_id: Int = 0 }

// Some of these start alike, which would confuse a careless comparison of paths.
const names: List<Text> = ["a", "a1", "a-b", "a-2", "b", "b1", "c", "c_", "d", "e", "f", "g", "h"]

pub fn sample(seed: u64) -> Sample {
  var maker = Maker { rng: random.new(seed) }
  for _ in 0..3 {
    template = maker.template()
    maker.templates.push(template)
  }

  // Most first tries are invalid, and a valid scene tests more, so an invalid one gets more.
  var scene = maker.body([Thing {}], 2)
  for _ in 0..2 {
    _ = model.expand_scene(maker.templates, scene) catch _ { scene = maker.body([Thing {}], 2) }
  }

  Sample { templates: maker.templates, scene }
}

fn Maker.id(edit self) -> Int {
  @last_id += 1
  @last_id
}

// Whether to allow a mistake here.
fn Maker.is_slip(edit self) -> Bool { @rng.below(300) == 0 }

fn Maker.template(edit self) -> Template {
  body = @body([Thing {}], 1)
  var things = @after(body, [Thing {}])
  var variants = List<Variant>()
  for _ in 0..@rng.below(3) {
    choices: List<Body> = [@body(things, 0), @body(things, 0)]
    variant = Variant { id: @id(), default: @rng.below(2), choices }

    // Sometimes the next variant relies on what this one's default adds.
    if @rng.below(3) == 0 { things = @after(variant.choices[variant.default], things) }
    variants.push(variant)
  }

  Template { body, variants }
}

// If the body is invalid, any things will do.
fn Maker.after(self, body: Body, before: [Thing]) -> List<Thing> {
  var things = copy before
  model.apply_alone(@templates, body, edit things) catch _ {}
  things
}

fn Maker.body(edit self, before: [Thing], depth: Int, is_of_use: Bool = false) -> Body {
  var body = Body {}
  for _ in 0..@rng.below(2) + depth {
    part = @part(@after(body, before), depth)
    body.parts.push(part)
  }

  while @rng.below(if body.removes.is_empty() { 8 } else { 4 }) == 0 {
    path = @path(@after(body, before))
    if not path.is_empty() { body.removes.push(Remove { id: @id(), path }) }
  }

  things = @after(body, before)
  for thing in things.filter(thing => thing.removed is none) {
    for variant in 0..thing.choices.size {
      if @rng.below(5) > 0 { continue }
      choice = if @is_slip() { 2 } else { @rng.below(2) }
      body.selects.push(Select { id: @id(), path: thing.path, variant, choice })
    }
  }

  // No template has a variant 2.
  if @is_slip() {
    path = @path(things)
    if not path.is_empty() {
      body.selects.push(Select { id: @id(), path, variant: 2, choice: 0 })
    }
  }

  for _ in 0..@rng.below(4) {
    present = @after(body, before)
    var assign = @assign(@path(present))
    if present.first_where(thing => thing.path == assign.path) is some(thing)
        and model.needs_add(thing, assign, is_of_use) {
      assign.says_add = @rng.below(30) > 0  // Now and then it's forgotten.
    }

    if body.assigns.all(other => (other.path, other.property) != (assign.path, assign.property)) {
      body.assigns.push(assign)
    }
  }

  // Most patterns that would make the body invalid are left out.
  for _ in 0..@rng.below(4) {
    more = @with_pattern(body, @after(body, before))
    if @is_valid(more, before) or @rng.below(60) == 0 { body = more }
  }

  // Two patterns seldom select the same variant by chance.
  if body.selects.last() is some(last) and model.is_pattern(last.path) and @rng.below(15) == 0 {
    body.selects.push(Select { ..last, id: @id(), path: @blurred(last.path) })
  }

  body
}

fn Maker.is_valid(self, body: Body, before: [Thing]) -> Bool {
  var things = copy before
  model.apply_alone(@templates, body, edit things) catch _ { return false }
  true
}

fn Maker.with_pattern(edit self, take body: Body, things: [Thing]) -> Body {
  copies = things.filter(thing => thing.removed is none and not thing.choices.is_empty())
  if not copies.is_empty() and @rng.below(2) == 0 {
    path = @blurred(@path(copies))
    body.selects.push(Select { id: @id(), path, variant: @rng.below(3) / 2, choice: @rng.below(2) })
  } else if @rng.below(4) == 0 {
    body.removes.push(Remove { id: @id(), path: @blurred(@path(things)) })
  } else {
    body.assigns.push(@assign(@blurred(@path(things))))
  }

  body
}

// Returns a pattern that matches the path, and often others.
fn Maker.blurred(edit self, path: Names) -> Names {
  var pattern = List<Text>()
  for name in path {
    match @rng.below(6) {
      0 => pattern.push("*")
      1 => pattern.push("**")
      2 => pattern.push("{name[..1].trim_suffix("*")}*")
      3 => pattern.append(["**", name])
      else => pattern.push(name)
    }
  }

  if not model.is_pattern(pattern) { pattern.push("**") }
  pattern
}

fn Maker.part(edit self, siblings: [Thing], depth: Int) -> Part {
  is_careless = @rng.below(15) == 0  // It may then reuse a name, or connect a joint.
  free = names.filter(
    name => is_careless
      or siblings.all(thing => thing.path != [name] and thing.path != ["{name}-1"])
  )
  name = copy (@rng.choice(free) else names[0])
  objects = siblings.filter(thing => is_careless or thing.ends.is_empty())
  from = @path(objects)
  joints = objects.filter(thing => not thing.ends.is_empty() and thing.removed is none)
  to = @path(if joints.is_empty() { objects } else { joints })
  if from != to and @rng.below(2) == 0 {
    own = Body { assigns: if @rng.below(2) == 0 { [@assign([])] } else { [] } }
    return Part { id: @id(), name, kind: :joint(from, to), body: own }
  }

  is_use = not @templates.is_empty() and @rng.below(4) > 0
  kind: Kind = if is_use { :use(@rng.below(@templates.size)) } else { :object }
  bare = Part { id: @id(), name, kind, body: Body {} }
  row = if is_use and @rng.below(6) == 0 {
    Row { count: 1 + @rng.below(3), step: [@rng.below(5) - 2, @rng.below(3), @rng.below(2)] }
  } else {
    none
  }

  if depth == 0 { return Part { ..bare, row } }
  inside = @after(Body { parts: [bare] }, [Thing {}])[1..]
    .map(thing => Thing { ..thing, path: copy thing.path[1..] })
  Part {
    ..bare,
    row,
    body: @body(if inside.is_empty() { [Thing {}] } else { inside }, depth - 1, is_use),
  }
}

// Now and then this is a path that's missing or removed.
fn Maker.path(edit self, things: [Thing]) -> Names {
  roll = @rng.below(400)
  if roll == 0 { return ["missing"] }
  paths = things.filter(thing => roll < 20 or thing.removed is none).map(thing => thing.path)
  paths[@rng.below(paths.size)]
}

fn Maker.assign(edit self, path: Names) -> Assign {
  (property, step, count) = match @rng.below(4) {
    0 => ("rotation", 90, 4)
    1 => ("position", 1, 20)
    else => ("color", 1, 256)
  }

  numbers = [step * @rng.below(count), step * @rng.below(count), step * @rng.below(count)]
  Assign { id: @id(), path, property, numbers, says_add: @rng.below(4) == 0 }
}

// The line of each statement ends with a comment that has its id. The scene's own is 0.
pub fn Sample.written(self) -> Text {
  var text = "scene s {braced(0, statements(@scene))}\n"
  for number, template in @templates {
    var lines = List<Text>()
    for index, variant in template.variants {
      blocks = variant.choices.map(choice => braced(none, statements(choice)))
      choices = braced(variant.id, ["c0 {blocks[0]}", "c1 {blocks[1]}"])
      lines.push("variant v{index} default c{variant.default} {choices}")
    }

    text.add("template t{number} {braced(none, lines + statements(template.body))}\n")
  }

  text
}

// Returns the number of each statement's line, by its id.
pub fn line_numbers(written: Str) -> Map<Int, Int> {
  var numbers = Map<Int, Int>()
  for index, line in written.lines() {
    if line.cut('#').1?.to_int() is some(id) { numbers[id] = index + 1 }
  }

  numbers
}

// The children come last, to show that a statement's place in its block doesn't matter.
fn statements(body: Body) -> List<Text> {
  body.assigns.map(assign => "{setting(assign)} #{assign.id}")
    + body.selects.map(
      select => "select {target(select.path, "v{select.variant}")} = c{select.choice} #{select.id}"
    )
    + body.removes.map(remove => "remove {remove.path.join("/")} #{remove.id}")
    + body.parts.map(part => "{heading(part)} {braced(part.id, statements(part.body))}")
}

fn setting(assign: Assign) -> Text {
  keyword = if assign.says_add { "add " } else { "" }
  "{keyword}{target(assign.path, assign.property)} = {assign.numbers}"
}

fn heading(part: Part) -> Text {
  match part.kind {
    :object => "object {part.name}"
    :use(number) => "use t{number} as {part.name}"
      + (part.row.map(row => " count {row.count} step {row.step}") else "")
    :joint(from, to) => "joint {part.name} from {end(from)} to {end(to)}"
  }
}

fn braced(id: Int?, lines: [Text]) -> Text {
  comment = if id is some(number) { " #{number}" } else { "" }
  "\{{comment}\n{lines.join("\n")}\n}"
}

fn end(path: Names) -> Text {
  if path.is_empty() { "." } else { path.join("/") }
}

fn target(path: Names, name: Str) -> Text {
  if path.is_empty() { name } else { "{path.join("/")}.{name}" }
}
