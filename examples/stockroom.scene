# Two aisles and a wall of spares, built from the templates in parts.scene.

scene stockroom {
  gravity = [0, 0, -9.81]
  object floor { friction = 0.8 }

  use aisle as picking {
    select north.lighting = strip
    south/right/lid.color = "red"
  }

  use aisle as returns {
    position = [5, 0, 0]
    rotation = [0, 0, 90]
    remove north/left

    # This bin has lost its lid.
    remove south/left/lid
    remove south/left/hinge
  }

  object spares {
    position = [0, 4, 0]

    # A row of three shelves: rack-1, rack-2 and rack-3.
    use shelf as rack count 3 step [1.2, 0, 0]

    # Patterns change them all, and a plain statement makes an exception.
    select rack-*.lighting = strip
    **/lid.color = "yellow"
    rack-2/left/lid.color = "orange"
    remove rack-3/r*
  }

  joint anchor from floor to picking/north { type = "fixed" }
}
