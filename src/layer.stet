// Where in the expansion a statement took effect.
import ./source { Location }

pub type Layer = scene(Text)

pub fn Layer.describe(self) -> Text {
  match self {
    :scene(name) => "scene {name}"
  }
}

// A template's statement takes effect once for each copy, so its location alone doesn't identify
// it.
pub data Origin { location: Location, layer: Frozen<Layer> }
