// A slow and plain model of the scene language, which shares no code with the compiler. It expands
// each copy by itself, with paths of its own, and only then moves it under its parent. Rotations
// are quarter turns, so its positions are exact.

// A path is a list of names, from the block that it's written in.
pub type Names = List<Text>

// Each statement has an `id` of its own, by which a test finds its line.
pub type Kind = object | use(Int) | joint(Names, Names)
pub data Part { id: Int, name: Text, kind: Kind, body: Body }
pub data Remove { id: Int, path: Names }
pub data Select { id: Int, path: Names, variant: Int, choice: Int }
pub data Assign { id: Int, path: Names, property: Text, numbers: [Int; 3], says_add: Bool }

pub data Body {
  parts: List<Part> = [],
  removes: List<Remove> = [],
  selects: List<Select> = [],
  assigns: List<Assign> = [],
}

// Templates, variants and choices go by number.
pub data Variant { id: Int, default: Int, choices: List<Body> }
pub data Template { body: Body, variants: List<Variant> }

// The scene or the copy that a statement belongs to. `uses` has the name of each layer that leads
// to it and the id of its `use`, with the innermost first.
pub data Layer { name: Text = "scene s", chosen_by: Int? = none, uses: List<(Text, Int)> = [] }
pub data Source { id: Int = 0, layer: Layer = Layer {} }

// One step in the history of a property, and one in that of a variant.
pub data Setting { numbers: [Int; 3], source: Source }
pub data Choosing { choice: Int, source: Source }

pub data Thing {
  path: Names = [],
  declared: Source = Source {},
  template: Int? = none,
  ends: List<Names> = [],  // A joint has two, and an object has none.
  choices: List<List<Choosing>> = [],
  histories: Map<Text, List<Setting>> = Map(),
  removed: Source? = none,
}

pub data Invalid {}

data Wish { select: Select, layer: Layer }

// Returns all that a scene declares, even if it's removed.
pub fn expand_scene(templates: [Template], scene: Body) -> List<Thing> {
  var things: List<Thing> = [Thing {}]
  apply_alone(templates, scene, edit things)
  for joint in things.filter(thing => thing.removed is none) {
    for end in joint.ends {
      if not things[find(things, end)].ends.is_empty() { fail Invalid {} }
    }
  }

  things
}

// Applies a block as if it were the scene's.
pub fn apply_alone(templates: [Template], body: Body, edit things: List<Thing>) {
  apply(templates, body, Layer {}, "/s", wishes_in(body, Layer {}), edit things)
}

fn wishes_in(body: Body, layer: Layer) -> List<Wish> {
  body.selects.map(select => Wish { select, layer })
}

// `wishes` has all that bear on these things, with the strongest first. `here` only names layers.
fn apply(
  templates: [Template],
  body: Body,
  layer: Layer,
  here: Str,
  wishes: [Wish],
  edit things: List<Thing>,
  is_of_use: Bool = false,
) {
  for part in body.parts {
    if things.any(thing => thing.path == [part.name]) { fail Invalid {} }
    inner = wishes.filter(wish => starts_with(wish.select.path, [part.name])).map(wish => Wish {
      ..wish,
      select: Select { ..wish.select, path: copy wish.select.path[1..] },
    })

    for thing in expand_part(
      templates,
      part,
      layer,
      "{here}/{part.name}",
      inner + wishes_in(part.body, layer),
    ) {
      ends = thing.ends.map(end => [part.name] + end)
      things.push(Thing { ..thing, path: [part.name] + thing.path, ends })
      if thing.path.is_empty() and part.kind is :joint(from, to) {
        things[things.size - 1].ends = [from, to]
      }
    }
  }

  for remove in body.removes.sorted_by(remove => remove.path.size) {
    _ = find(things, remove.path)
    for edit thing in things {
      if thing.removed is none and starts_with(thing.path, remove.path) {
        thing.removed = Source { id: remove.id, layer }
      }
    }
  }

  for select in body.selects {
    if select.variant >= things[find(things, select.path)].choices.size { fail Invalid {} }
  }

  for assign in body.assigns {
    at = find(things, assign.path)
    if needs_add(things[at], assign, is_of_use) and not assign.says_add { fail Invalid {} }
    setting = Setting { numbers: assign.numbers, source: Source { id: assign.id, layer } }
    things[at].histories.get_or_insert(assign.property, []).push(setting)
  }
}

// The setting is an override, and nothing weaker has given the thing that property.
pub fn needs_add(thing: Thing, assign: Assign, is_of_use: Bool) -> Bool {
  (is_of_use or not assign.path.is_empty())
    and assign.property is not "position" | "rotation"
    and not thing.histories.has(assign.property)
}

fn expand_part(
  templates: [Template],
  part: Part,
  layer: Layer,
  here: Str,
  wishes: [Wish],
) -> List<Thing> {
  var things: List<Thing> = [Thing { declared: Source { id: part.id, layer } }]
  if part.kind is :use(number) {
    things[0].template = number
    own = layer_of_use("template t{number} as {here}", part, layer)
    var bodies: List<(Body, Layer)> = [(templates[number].body, own)]
    for index, variant in templates[number].variants {
      history = choosings(
        variant,
        own,
        wishes.filter(wish => wish.select.path.is_empty() and wish.select.variant == index),
      )
      winner = history[history.size - 1]
      chosen =
        layer_of_use("template t{number} (v{index} = c{winner.choice}) as {here}", part, layer)
      bodies.push((variant.choices[winner.choice], Layer { ..chosen, chosen_by: winner.source.id }))
      things[0].choices.push(history)
    }

    all_wishes = wishes + bodies.reversed().flat_map(((body, from)) => wishes_in(body, from))
    for (body, from) in bodies { apply(templates, body, from, here, all_wishes, edit things) }
  }

  apply(templates, part.body, layer, here, wishes, edit things, is_of_use: part.kind is :use(_))
  things
}

fn layer_of_use(name: Text, use: Part, outer: Layer) -> Layer {
  var uses: List<(Text, Int)> = [(name, use.id)]
  Layer { name, uses: uses + outer.uses }
}

fn choosings(variant: Variant, template: Layer, wishes: [Wish]) -> List<Choosing> {
  var history: List<Choosing> = [
    Choosing { choice: variant.default, source: Source { id: variant.id, layer: template } },
  ]
  for wish in wishes.reversed() {
    if wish.select.choice >= variant.choices.size { fail Invalid {} }
    history.push(Choosing {
      choice: wish.select.choice,
      source: Source { id: wish.select.id, layer: wish.layer },
    })
  }

  history
}

pub fn find(things: [Thing], path: Names) -> Int {
  things.find_where(thing => thing.path == path and thing.removed is none) else fail Invalid {}
}

fn starts_with(path: [Text], prefix: [Text]) -> Bool { path.first_items(prefix.size) == prefix }

// Returns where a point of the thing at `path` is in the world.
pub fn to_world(things: [Thing], path: Names, point: [Int; 3]) -> [Int; 3] {
  var moved = point
  for size in reverse 0..path.size + 1 {
    histories = things[find(things, copy path[..size])].histories
    degrees = histories.get("rotation")?.last()?.numbers else [0, 0, 0]
    offset = histories.get("position")?.last()?.numbers else [0, 0, 0]
    for _ in 0..degrees[0] / 90 { moved = [moved[0], -moved[2], moved[1]] }
    for _ in 0..degrees[1] / 90 { moved = [moved[2], moved[1], -moved[0]] }
    for _ in 0..degrees[2] / 90 { moved = [-moved[1], moved[0], moved[2]] }
    moved = [moved[0] + offset[0], moved[1] + offset[1], moved[2] + offset[2]]
  }

  moved
}
