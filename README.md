# flatten

A compiler for robot practice scenes. It expands nested templates, variants and overrides into a
flat JSON list of objects and joints, and can tell where each final property came from.

## Running it

    stet build    # writes tmp/main
    tmp/main build examples/parts.scene examples/stockroom.scene -o tmp/stockroom.json
    tmp/main explain /stockroom/picking/south/right/lid.color examples/*.scene

The last command prints:

    /stockroom/picking/south/right/lid
      declared at examples/parts.scene:6
      in template bin as /stockroom/picking/south/right, used at examples/parts.scene:27
      in template shelf as /stockroom/picking/south, used at examples/parts.scene:40
      in template aisle as /stockroom/picking, used at examples/stockroom.scene:7

    color = "red"
      1. "gray" from examples/parts.scene:8, in template bin as /stockroom/picking/south/right
      2. "blue" from examples/parts.scene:20, in template bin (size = large) as /stockroom/picking/south/right, chosen at examples/parts.scene:27
      3. "green" from examples/parts.scene:43, in template aisle as /stockroom/picking
      4. "red" from examples/stockroom.scene:9, in scene stockroom

`explain` also takes a variant's name after the dot, or a path alone for the whole object. For a
position or a rotation, it lists every enclosing object's part in the final pose.

The files share their templates, and can come in any order. If they have several scenes, choose one
with `--scene NAME`. Without `-o`, `build` prints the scene. The exit code is 1 for a mistake in a
scene, and 2 for a wrong command line or a file that can't be read or written.

## Writing scenes

    template bin {
      object lid { position = [0, 0, 0.2]; color = "gray" }
      joint hinge from . to lid { type = "revolute" }
      variant size default small {
        small { mass = 0.4 }
        large { mass = 0.9; lid.color = "blue" }
      }
    }

    scene room {
      use bin as first { position = [1, 0, 0]; select size = large; lid.color = "red" }
      use bin as second { remove lid; remove hinge }  # An open bin.
    }

Each block is about one object, and its paths, such as `shelf/bin/lid`, lead down from that object.

| Statement | Meaning |
|-|-|
| `NAME = VALUE`, `PATH.NAME = VALUE` | Sets a property, here or deep inside. A value is a JSON number or string, `true`, `false` or a list. |
| `object NAME { … }` | Adds a child. |
| `use TEMPLATE as NAME { … }` | Adds a copy of a template. The block overrides it, and can add children. |
| `joint NAME from PATH to PATH { … }` | Connects two objects. `.` is the block's own object. |
| `remove PATH` | Removes an object or a joint, with all that's inside it. |
| `select VARIANT = CHOICE`, `select PATH.VARIANT = CHOICE` | Chooses a variant of a copy. |
| `variant NAME default CHOICE { CHOICE { … } … }` | Declares alternatives. It goes directly in a template. |

Names are made of ASCII letters, digits, `_` and `-`. Semicolons and a child's or a choice's empty
block are optional, and `#` starts a comment.

**What wins.** From the weakest to the strongest: the template, its chosen variants in the order that
they're declared, the block of the `use`, and then each block further out. That goes for selections
as well as properties. Otherwise, a statement's place in its block doesn't matter.

**Positions.** `position = [x, y, z]` and `rotation = [roll, pitch, yaw]` are relative to the parent,
and zero if they aren't set. Angles are in degrees, about the parent's x, y and z axes in that order.
They're overridden like any property, so a use's position replaces its template's own. The compiler
gives no meaning to any other property.

## The flat scene

The output is `{"scene": NAME, "objects": […], "joints": […]}`. The first object is the scene itself,
and a parent comes before its children.

| Field of an entry | Holds |
|-|-|
| `path`, `parent` | Full paths, such as `/room/first/lid`. The scene's parent is null. |
| `world` | The combined `position`, and the `orientation` as a quaternion `[x, y, z, w]`. |
| `properties` | For each, its `value`, its `source` as FILE:LINE, and the `layer`, which names the scene or the copy that set it. |
| `template`, `variants` | For a copy, its template, and any choices in the same form as properties. |
| `from`, `to` | For a joint, the full paths of its parts. |

## What's proved, and what's tested

Proved, for every input:
- Once a block has been applied, each of its overrides is the winning value of its target, whatever
  the templates and variants inside it had set. The overrides directly in a scene's block are final.
- Applying a block's overrides fails exactly when one is aimed at a missing or removed object.
  A removal or a selection that's aimed at one can't succeed either.
- No object or joint ever takes another's path. The flat scene has each one that wasn't removed,
  once, and nothing else.
- Both ends of every joint are objects of the flat scene, and are the joint's parent or inside it.
- Setting a property adds to the end of its history, loses none of it, and changes no other property
  or object. A removal changes nothing outside the removed object.

Only tested, by examples and by comparing random scenes with a separate, plain model:
- That each copy gets the right children, choices and removals, and its joints the right parent.
- That an inner value survives if nothing further out overrides it, and that a removal takes all
  that's inside the object.
- Parsing, the arithmetic of poses, and the text that `build` and `explain` print.

The whole scene is held in memory. A million objects and joints take about 4 seconds and 1 GB.
