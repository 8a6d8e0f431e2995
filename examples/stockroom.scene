# Two aisles, built from the templates in parts.scene.

scene stockroom {
  gravity = [0, 0, -9.81]
  object floor { friction = 0.8 }

  use aisle as picking {
    select north.lighting = strip
    south/right/lid.color = "red"
  }

  use aisle as returns {
    position = [5, 0, 0]
    rotation = [0, 0, 90]
    remove north/left

    # This bin has lost its lid.
    remove south/left/lid
    remove south/left/hinge
  }

  joint anchor from floor to picking/north { type = "fixed" }
}
