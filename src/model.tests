// A slow and plain model of the scene language, which shares no code with the compiler. It expands
// each copy by itself, with paths of its own, and only then moves it under its parent. Rotations
// are quarter turns, so its positions are exact.

// A path is a list of names, from the block that it's written in.
pub type Names = List<Text>

pub type Kind = object | use(Int) | joint(Names, Names)
pub data Part { name: Text, kind: Kind, body: Body }
pub data Select { path: Names, variant: Int, choice: Int }
pub data Assign { path: Names, property: Text, numbers: [Int; 3] }

pub data Body {
  parts: List<Part> = [],
  removes: List<Names> = [],
  selects: List<Select> = [],
  assigns: List<Assign> = [],
}

// Templates, variants and choices go by number, and choice 0 is the default.
pub data Template { body: Body, variants: List<List<Body>> }

pub data Thing {
  path: Names = [],
  ends: List<Names> = [],  // A joint has two, and an object has none.
  choices: List<Int> = [],
  histories: Map<Text, List<[Int; 3]>> = Map(),
  is_removed: Bool = false,
}

pub data Invalid {}

// Returns all that a scene declares, even if it's removed.
pub fn expand_scene(templates: [Template], scene: Body) -> List<Thing> {
  var things: List<Thing> = [Thing {}]
  apply(templates, scene, scene.selects, edit things)
  for joint in things.filter(thing => not thing.is_removed) {
    for end in joint.ends {
      if not things[find(things, end)].ends.is_empty() { fail Invalid {} }
    }
  }

  things
}

// `selects` has all that bear on these things, with the strongest first.
pub fn apply(templates: [Template], body: Body, selects: [Select], edit things: List<Thing>) {
  for part in body.parts {
    if things.any(thing => thing.path == [part.name]) { fail Invalid {} }
    inner = selects
      .filter(select => starts_with(select.path, [part.name]))
      .map(select => Select { ..select, path: copy select.path[1..] })
    for thing in expand_part(templates, part, inner + part.body.selects) {
      ends = thing.ends.map(end => [part.name] + end)
      things.push(Thing { ..thing, path: [part.name] + thing.path, ends })
      if thing.path.is_empty() and part.kind is :joint(from, to) {
        things[things.size - 1].ends = [from, to]
      }
    }
  }

  for path in body.removes.sorted_by(path => path.size) {
    _ = find(things, path)
    for edit thing in things {
      if starts_with(thing.path, path) { thing.is_removed = true }
    }
  }

  for select in body.selects {
    if select.variant >= things[find(things, select.path)].choices.size { fail Invalid {} }
  }

  for assign in body.assigns {
    at = find(things, assign.path)
    things[at].histories.get_or_insert(assign.property, []).push(assign.numbers)
  }
}

fn expand_part(templates: [Template], part: Part, selects: [Select]) -> List<Thing> {
  var things: List<Thing> = [Thing {}]
  if part.kind is :use(number) {
    var bodies: List<Body> = [templates[number].body]
    for variant, choices in templates[number].variants {
      wanted = selects.first_where(select => select.path.is_empty() and select.variant == variant)
      choice = wanted?.choice else 0
      things[0].choices.push(choice)
      bodies.push(choices[choice])
    }

    all_selects = selects + bodies.reversed().flat_map(body => body.selects)
    for body in bodies { apply(templates, body, all_selects, edit things) }
  }

  apply(templates, part.body, selects, edit things)
  things
}

fn find(things: [Thing], path: Names) -> Int {
  things.find_where(thing => thing.path == path and not thing.is_removed) else fail Invalid {}
}

fn starts_with(path: [Text], prefix: [Text]) -> Bool { path.first_items(prefix.size) == prefix }

// Returns where a point of the thing at `path` is in the world.
pub fn to_world(things: [Thing], path: Names, point: [Int; 3]) -> [Int; 3] {
  var moved = point
  for size in reverse 0..path.size + 1 {
    histories = things[find(things, copy path[..size])].histories
    degrees = histories.get("rotation")?.last() else [0, 0, 0]
    offset = histories.get("position")?.last() else [0, 0, 0]
    for _ in 0..degrees[0] / 90 { moved = [moved[0], -moved[2], moved[1]] }
    for _ in 0..degrees[1] / 90 { moved = [moved[2], moved[1], -moved[0]] }
    for _ in 0..degrees[2] / 90 { moved = [-moved[1], moved[0], moved[2]] }
    moved = [moved[0] + offset[0], moved[1] + offset[1], moved[2] + offset[2]]
  }

  moved
}
