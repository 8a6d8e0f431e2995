# Stockroom furniture. Lengths are in meters, angles in degrees and masses in kilograms.

template bin {
  shape = "box"

  object lid {
    position = [0, 0, 0.2]
    color = "gray"
  }

  joint hinge from . to lid {
    type = "revolute"
    position = [0, 0.15, 0.2]
    axis = [1, 0, 0]
    limits = [0, 110]
  }

  variant size default small {
    small { mass = 0.4; extent = [0.3, 0.3, 0.2] }
    large { mass = 0.9; extent = [0.5, 0.3, 0.2]; lid.color = "blue" }
  }
}

template shelf {
  object board { position = [0, 0, 0.8]; mass = 6 }
  use bin as left { position = [-0.3, 0, 0.82] }
  use bin as right { position = [0.3, 0, 0.82]; select size = large }

  variant lighting default none {
    none
    strip {
      object lamp { position = [0, 0, 1.6]; lumens = 800 }
      joint bracket from . to lamp { type = "fixed" }
    }
  }
}

template aisle {
  use shelf as north { position = [0, 1, 0] }
  use shelf as south {
    position = [0, -1, 0]
    rotation = [0, 0, 180]
    right/lid.color = "green"
  }
}
