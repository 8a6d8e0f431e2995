// Where in the expansion a statement took effect.
import ./source { Location, Mistake }

pub type Layer = scene(Text) | template(Instance) | choice(Instance, variant: Text, choice: Text)

// One copy of a template.
pub data Instance { template: Text, path: Text, used_at: Origin }

// A template's statement takes effect once for each copy, so its location alone doesn't identify
// it.
pub data Origin { location: Location, layer: Frozen<Layer> }

pub fn Layer.describe(self) -> Text {
  match self {
    :scene(name) => "scene {name}"
    :template(instance) => "template {instance.template} as {instance.path}"
    :choice(instance, variant, choice) =>
      "template {instance.template} ({variant} = {choice}) as {instance.path}"
  }
}

// Returns a line for each use that led from the scene to this layer, with the innermost first.
pub fn Layer.trail(self) -> List<Text> {
  match self {
    :scene(_) => []
    :template(instance) | :choice(instance, _, _) => {
      var lines: List<Text> = ["in {@describe()}, used at {instance.used_at.location}"]
      lines.append(instance.used_at.layer.trail())
      lines
    }
  }
}

pub fn Origin.mistake(self, message: Str) -> Mistake {
  Mistake { location: @location, message, notes: @layer.trail() }
}
