// A slow and plain model of the scene language, which shares no code with the compiler. It expands
// each copy by itself, with paths of its own, and only then moves it under its parent. Rotations
// are quarter turns, so its positions are exact.

// A path is a list of names, from the block that it's written in. In a pattern, some end with `*`.
pub type Names = List<Text>

// Each statement has an `id` of its own, by which a test finds its line.
pub type Kind = object | use(Int) | joint(Names, Names)
pub data Row { count: Int, step: [Int; 3] }
pub data Part { id: Int, name: Text, kind: Kind, body: Body, row: Row? = none }
pub data Remove { id: Int, path: Names }
pub data Select { id: Int, path: Names, variant: Int, choice: Int }
pub data Assign { id: Int, path: Names, property: Text, numbers: [Int; 3], says_add: Bool }

pub data Body {
  parts: List<Part> = [],
  removes: List<Remove> = [],
  selects: List<Select> = [],
  assigns: List<Assign> = [],
}

// Templates, variants and choices go by number.
pub data Variant { id: Int, default: Int, choices: List<Body> }
pub data Template { body: Body, variants: List<Variant> }

// The scene or the copy that a statement belongs to. `uses` has the name of each layer that leads
// to it and the id of its `use`, with the innermost first.
pub data Layer { name: Text = "scene s", chosen_by: Int? = none, uses: List<(Text, Int)> = [] }
pub data Source { id: Int = 0, layer: Layer = Layer {} }

// One step in the history of a property, and one in that of a variant.
pub data Setting { numbers: [Int; 3], source: Source }
pub data Choosing { choice: Int, source: Source }

pub data Thing {
  path: Names = [],
  declared: Source = Source {},
  template: Int? = none,
  ends: List<Names> = [],  // A joint has two, and an object has none.
  choices: List<List<Choosing>> = [],
  histories: Map<Text, List<Setting>> = Map(),
  removed: Source? = none,
}

pub data Invalid {}

data Wish { select: Select, layer: Layer }

// The targets of each `select` pattern, by its id and the path of its block's object.
type Targets = Map<(Int, Text), List<Names>>

// A pattern's targets aren't known until its block is applied, which is too late for a selection.
// So a run takes them from the run before, and goes on past a mistake, which a wrong guess may have
// caused. Each run gets one more level right.
data Run { templates: [Template], guessed: Targets, found: Targets = Map(), is_valid: Bool = true }

// Returns all that a scene declares, even if it's removed.
pub fn expand_scene(templates: [Template], scene: Body) -> List<Thing> {
  var things: List<Thing> = [Thing {}]
  apply_alone(templates, scene, edit things)
  for joint in things.filter(thing => thing.removed is none) {
    for end in joint.ends {
      if not things[find(things, end)].ends.is_empty() { fail Invalid {} }
    }
  }

  things
}

// Applies a block as if it were the scene's.
pub fn apply_alone(templates: [Template], body: Body, edit things: List<Thing>) {
  before = copy things
  var guessed: Targets = Map()
  loop {
    var run = Run { templates, guessed }
    things = before
    run.apply(body, Layer {}, "/s", run.wishes_in(body, Layer {}, "/s"), edit things)
    if run.found == guessed {
      if run.is_valid { return } else { fail Invalid {} }
    }

    guessed = run.found
  }
}

// The strongest come first.
fn Run.wishes_in(self, body: Body, layer: Layer, here: Text) -> List<Wish> {
  written_out = body.selects.flat_map(
    select => (@guessed.get((select.id, here)) else []).map(path => Select { ..select, path })
  )
  (body.selects.filter(select => not is_pattern(select.path)) + written_out).map(select => Wish {
    select,
    layer,
  })
}

// `wishes` has all that bear on these things, with the strongest first. `here` only names layers
// and guesses.
fn Run.apply(
  edit self,
  body: Body,
  layer: Layer,
  here: Text,
  wishes: [Wish],
  edit things: List<Thing>,
  is_of_use: Bool = false,
) {
  for (part, offset) in body.parts.flat_map(part => copies_of(part)) {
    if things.any(thing => thing.path == [part.name]) {
      @is_valid = false
      continue
    }

    inner = wishes.filter(wish => starts_with(wish.select.path, [part.name])).map(wish => Wish {
      ..wish,
      select: Select { ..wish.select, path: copy wish.select.path[1..] },
    })

    there = "{here}/{part.name}"
    for thing in @expand_part(
      part,
      offset,
      layer,
      there,
      inner + @wishes_in(part.body, layer, there),
    ) {
      ends = thing.ends.map(end => [part.name] + end)
      things.push(Thing { ..thing, path: [part.name] + thing.path, ends })
      if thing.path.is_empty() and part.kind is :joint(from, to) {
        things[things.size - 1].ends = [from, to]
      }
    }
  }

  @apply_removes(body, layer, edit things)
  @check_selects(body, here, things)
  @apply_assigns(body, layer, edit things, is_of_use)
}

// A copy in a row comes with how far its steps take it.
fn copies_of(part: Part) -> List<(Part, [Int; 3]?)> {
  row = part.row else return [(part, none)]
  List.filled_by(row.count, steps => {
    offset: [Int; 3]? = [steps * row.step[0], steps * row.step[1], steps * row.step[2]]
    (Part { ..part, name: "{part.name}-{steps + 1}", row: none }, offset)
  })
}

// Returns the block of a copy in a row. `thing` is the copy, as its template and variants leave it.
fn block_in_row(part: Part, thing: Thing, offset: [Int; 3]) -> Body {
  own = part.body.assigns.find_where(assign => assign.path == [] and assign.property == "position")
  given = thing.histories.get("position")?.last()?.numbers else [0, 0, 0]
  var numbers = own.map(at => part.body.assigns[at].numbers) else given
  for axis in 0..3 { numbers[axis] += offset[axis] }
  position = Assign { id: part.id, path: [], property: "position", numbers, says_add: false }
  var body = copy part.body
  if own is some(at) { body.assigns[at] = position } else { body.assigns.push(position) }
  body
}

pub fn is_pattern(path: Names) -> Bool { path.any(name => name.ends_with("*")) }

fn matches(pattern: [Text], path: [Text]) -> Bool {
  first = pattern.first() else return path.is_empty()
  if first == "**" {
    return any skipped in 0..=path.size { matches(pattern[1..], path[skipped..]) }
  }

  name = path.first() else return false
  fits = if first.strip_suffix("*") is some(start) {
    name.starts_with(start)
  } else {
    name == first
  }

  fits and matches(pattern[1..], path[1..])
}

fn Run.targets(
  edit self,
  things: [Thing],
  pattern: Names,
  applies: fn(Thing) -> Bool,
) -> List<Names> {
  matched = things.filter(
    thing => thing.removed is none and not thing.path.is_empty() and matches(pattern, thing.path)
  )
  paths = matched.filter(thing => applies(thing)).map(thing => thing.path)
  if paths.is_empty() { @is_valid = false }
  paths
}

fn Run.find(edit self, things: [Thing], path: Names) -> Int? {
  find(things, path) catch _ {
    @is_valid = false
    return none
  }
}

fn Run.apply_removes(edit self, body: Body, layer: Layer, edit things: List<Thing>) {
  var written_out = List<Remove>()
  for remove in body.removes.filter(remove => is_pattern(remove.path)) {
    for path in @targets(things, remove.path, _ => true) {
      written_out.push(Remove { ..remove, path })
    }
  }

  plain = body.removes.filter(remove => not is_pattern(remove.path))
  for index, remove in written_out + plain.sorted_by(remove => remove.path.size) {
    if index >= written_out.size { _ = @find(things, remove.path) }
    for edit thing in things {
      if thing.removed is none and starts_with(thing.path, remove.path) {
        thing.removed = Source { id: remove.id, layer }
      }
    }
  }
}

fn Run.check_selects(edit self, body: Body, here: Text, things: [Thing]) {
  var selected = Set<(Names, Int)>()
  for select in body.selects {
    if is_pattern(select.path) {
      paths = @targets(things, select.path, thing => select.variant < thing.choices.size)
      for path in paths {
        if selected.has((path, select.variant)) { @is_valid = false }
        selected.add((path, select.variant))
      }

      @found[(select.id, here)] = paths
    } else if @find(things, select.path) is some(at) and select.variant >= things[at].choices.size {
      @is_valid = false
    }
  }
}

fn Run.apply_assigns(
  edit self,
  body: Body,
  layer: Layer,
  edit things: List<Thing>,
  is_of_use: Bool,
) {
  var written_out = List<Assign>()
  for assign in body.assigns.filter(assign => is_pattern(assign.path)) {
    for path in @targets(
      things,
      assign.path,
      thing => assign.says_add or not needs_add(thing, assign, is_of_use),
    ) {
      if written_out.any(other => other.path == path and other.property == assign.property) {
        @is_valid = false
      }

      written_out.push(Assign { ..assign, path })
    }
  }

  for assign in written_out + body.assigns.filter(assign => not is_pattern(assign.path)) {
    at = @find(things, assign.path) else continue
    if needs_add(things[at], assign, is_of_use) and not assign.says_add { @is_valid = false }
    setting = Setting { numbers: assign.numbers, source: Source { id: assign.id, layer } }
    things[at].histories.get_or_insert(assign.property, []).push(setting)
  }
}

// The setting is an override, and nothing weaker has given the thing that property.
pub fn needs_add(thing: Thing, assign: Assign, is_of_use: Bool) -> Bool {
  (is_of_use or not assign.path.is_empty())
    and assign.property is not "position" | "rotation"
    and not thing.histories.has(assign.property)
}

fn Run.expand_part(
  edit self,
  part: Part,
  offset: [Int; 3]?,
  layer: Layer,
  here: Text,
  wishes: [Wish],
) -> List<Thing> {
  templates = @templates
  var things: List<Thing> = [Thing { declared: Source { id: part.id, layer } }]
  if part.kind is :use(number) {
    things[0].template = number
    own = layer_of_use("template t{number} as {here}", part, layer)
    var bodies: List<(Body, Layer)> = [(templates[number].body, own)]
    for index, variant in templates[number].variants {
      history = @choosings(
        variant,
        own,
        wishes.filter(wish => wish.select.path.is_empty() and wish.select.variant == index),
      )
      winner = history[history.size - 1]
      chosen =
        layer_of_use("template t{number} (v{index} = c{winner.choice}) as {here}", part, layer)
      bodies.push((variant.choices[winner.choice], Layer { ..chosen, chosen_by: winner.source.id }))
      things[0].choices.push(history)
    }

    all_wishes = wishes + bodies.reversed().flat_map(((body, from)) => @wishes_in(body, from, here))
    for (body, from) in bodies { @apply(body, from, here, all_wishes, edit things) }
  }

  block = if offset is some(distance) { block_in_row(part, things[0], distance) } else { part.body }
  @apply(block, layer, here, wishes, edit things, is_of_use: part.kind is :use(_))
  things
}

fn layer_of_use(name: Text, use: Part, outer: Layer) -> Layer {
  var uses: List<(Text, Int)> = [(name, use.id)]
  Layer { name, uses: uses + outer.uses }
}

fn Run.choosings(edit self, variant: Variant, template: Layer, wishes: [Wish]) -> List<Choosing> {
  var history: List<Choosing> = [
    Choosing { choice: variant.default, source: Source { id: variant.id, layer: template } },
  ]
  for wish in wishes.reversed() {
    if wish.select.choice >= variant.choices.size {
      @is_valid = false
      continue
    }

    history.push(Choosing {
      choice: wish.select.choice,
      source: Source { id: wish.select.id, layer: wish.layer },
    })
  }

  history
}

pub fn find(things: [Thing], path: Names) -> Int {
  things.find_where(thing => thing.path == path and thing.removed is none) else fail Invalid {}
}

// Returns what `--only` writes.
pub fn only(things: [Thing], parts: [Names]) -> List<Thing> {
  for path in parts {
    if not things[find(things, path)].ends.is_empty() { fail Invalid {} }
  }

  present = things.filter(thing => thing.removed is none)
  bolts = present.filter(thing => thing.ends.any(end => parts.any(path => starts_with(end, path))))
  ends = bolts.flat_map(bolt => bolt.ends)
  present.filter(
    thing => parts.any(path => starts_with(thing.path, path) or starts_with(path, thing.path))
      or bolts.any(bolt => bolt.path == thing.path)
      or ends.any(end => starts_with(end, thing.path))  // A joint is never written without a part.
  )
}

fn starts_with(path: [Text], prefix: [Text]) -> Bool { path.first_items(prefix.size) == prefix }

// Returns where a point of the thing at `path` is in the world.
pub fn to_world(things: [Thing], path: Names, point: [Int; 3]) -> [Int; 3] {
  var moved = point
  for size in reverse 0..path.size + 1 {
    histories = things[find(things, copy path[..size])].histories
    degrees = histories.get("rotation")?.last()?.numbers else [0, 0, 0]
    offset = histories.get("position")?.last()?.numbers else [0, 0, 0]
    for _ in 0..degrees[0] / 90 { moved = [moved[0], -moved[2], moved[1]] }
    for _ in 0..degrees[1] / 90 { moved = [moved[2], moved[1], -moved[0]] }
    for _ in 0..degrees[2] / 90 { moved = [-moved[1], moved[0], moved[2]] }
    moved = [moved[0] + offset[0], moved[1] + offset[1], moved[2] + offset[2]]
  }

  moved
}
