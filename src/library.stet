// The definitions of all the input files, by name.
import ./parser
import ./source { Mistake, Source }
import ./syntax { Definition }

pub type Library { pub readonly scenes: Map<Text, Definition> }

pub fn load(files: [Source]) -> Library fails Mistake {
  var library = Library { scenes: Map() }
  for file in files {
    for definition in take parser.parse(file) { define(edit library.scenes, definition) }
  }

  library
}

fn define(edit definitions: Map<Text, Definition>, take definition: Definition) {
  if definitions.get(definition.name) is some(first) {
    fail Mistake {
      location: definition.location,
      message: "`{definition.name}` is already defined at {first.location}",
    }
  }

  name = copy definition.name
  definitions[name] = definition
}
