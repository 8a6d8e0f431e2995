// The definitions of all the input files, by name.
import graph
import ./parser
import ./source { Location, Mistake, Source }
import ./syntax { Block, Definition }

// Every template that's used is defined, and none contains itself.
pub type Library {
  pub readonly scenes: Map<Text, Definition>,
  pub readonly templates: Map<Text, Definition>,
}

data Use { template: Text, location: Location }

pub fn load(files: [Source]) -> Library fails Mistake {
  var scenes = Map<Text, Definition>(), templates = Map<Text, Definition>()
  for file in files {
    for definition in take parser.parse(file) {
      match definition.kind {
        :scene => define(edit scenes, definition)
        :template => define(edit templates, definition)
      }
    }
  }

  check_uses_are_defined(scenes, templates)
  check_uses_are_defined(templates, templates)
  check_no_cycle(templates)
  Library { scenes, templates }
}

fn define(edit definitions: Map<Text, Definition>, take definition: Definition) {
  if definitions.get(definition.name) is some(first) {
    fail Mistake {
      location: definition.location,
      message: "`{definition.name}` is already defined at {first.location}",
    }
  }

  name = copy definition.name
  definitions[name] = definition
}

fn uses_in(definition: Definition) -> List<Use> {
  var uses = List<Use>()
  collect_uses(definition.body, edit uses)
  for _, variant in definition.variants {
    for _, choice in variant.choices { collect_uses(choice, edit uses) }
  }

  uses
}

fn collect_uses(block: Block, edit uses: List<Use>) {
  for child in block.children {
    if child.kind is :use(template) { uses.push(Use { template, location: child.location }) }
    collect_uses(child.body, edit uses)
  }
}

fn check_uses_are_defined(users: Map<Text, Definition>, templates: Map<Text, Definition>) {
  for _, user in users {
    for use in uses_in(user) {
      if not templates.has(use.template) {
        fail Mistake { location: use.location, message: "there's no template `{use.template}`" }
      }
    }
  }
}

fn check_no_cycle(templates: Map<Text, Definition>) {
  var edges = List<(Text, Text)>()
  for name, template in templates {
    for use in uses_in(template) { edges.push((name, use.template)) }
  }

  :cycle(names) = graph.dependency_order(templates.keys(), edges) else return
  first = names[0]
  fail Mistake {
    location: templates[first].location,
    message: "template `{first}` contains itself: {names.join(" uses ")} uses {first}",
  }
}
