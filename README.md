# flatten

flatten compiles the practice scenes of a robot simulator. You build a stockroom from templates for
bins, shelves and aisles, and change each copy as you need. flatten writes it out as a flat JSON list
of objects and joints, and can tell you where each final property came from.

## A first scene

Save this as room.scene. It places one copy of a bin, and paints that copy's lid red.

    template bin {
      object lid { position = [0, 0, 0.2]; color = "gray" }
    }

    scene room {
      use bin as b { position = [1, 0, 0]; lid.color = "red" }
    }

Build the program, which becomes tmp/main, and then run it:

    stet build
    tmp/main build room.scene

It prints each object with its place in the world, and each property with the line that set it:

    {"scene":"room",
    "objects":[
    {"path":"/room","parent":null,"world":{"position":[0,0,0],"orientation":[0,0,0,1]},"properties":{}},
    {"path":"/room/b","parent":"/room","template":"bin","world":{"position":[1,0,0],"orientation":[0,0,0,1]},"properties":{"position":{"value":[1,0,0],"source":"room.scene:6","layer":"scene room"}}},
    {"path":"/room/b/lid","parent":"/room/b","world":{"position":[1,0,0.2],"orientation":[0,0,0,1]},"properties":{"position":{"value":[0,0,0.2],"source":"room.scene:2","layer":"template bin as /room/b"},"color":{"value":"red","source":"room.scene:6","layer":"scene room"}}}
    ],
    "joints":[
    ]}

To see why the lid is red, ask for its history:

    tmp/main explain /room/b/lid.color room.scene

That lists each value that it was given, and ends with the one that the simulator gets:

    /room/b/lid
      declared at room.scene:2
      in template bin as /room/b, used at room.scene:6

    color = "red"
      1. "gray" from room.scene:2, in template bin as /room/b
      2. "red" from room.scene:6, in scene room

## Running it

examples/ has a larger stockroom, with its templates in a file of their own:

    tmp/main build examples/parts.scene examples/stockroom.scene -o tmp/stockroom.json
    tmp/main explain /stockroom/picking/south/right/lid.color examples/*.scene

`explain` also takes a variant's name after the dot, or a path alone for the whole object. For a
position or a rotation, it lists every enclosing object's part in the final pose.

The files share their templates, and can come in any order. If they have several scenes, choose one
with `--scene NAME`. Without `-o`, `build` prints the scene. The exit code is 1 for a mistake in a
scene, and 2 for a wrong command line or a file that can't be read or written.

`-o` refuses a name that ends in `.scene`, whether or not it exists, and an input under any name. Any
other file is replaced without warning, even a scene file that a link with another name leads to. A
regular file is replaced whole or not at all.

The whole scene is held in memory, even with `--only`. A million objects and joints take about
4 seconds and 1 GB. A row that the scene doesn't use costs about the same whatever its count.

## Building one part

    tmp/main build examples/*.scene --only /stockroom/picking -o tmp/picking.json

`--only PATH` takes an object's full path, never a pattern, and can be repeated. It writes:

- that object, all that's inside it, and each object that encloses it;
- each joint that has an end in that part, wherever it's declared;
- such a joint's far end and the objects that enclose that, without their contents or other joints.
  Here that's `/stockroom/floor`, to which the aisle is anchored.

Each entry is written once, exactly as in the whole scene and in the same order. The whole scene is
still checked first. If PATH names nothing, something that was removed or a joint, the exit code is
2, and nothing is written. `explain` doesn't take the option.

## Writing scenes

    template bin {
      object lid { position = [0, 0, 0.2]; color = "gray" }
      joint hinge from . to lid { type = "revolute" }
      variant size default small {
        small { mass = 0.4 }
        large { mass = 0.9; lid.color = "blue" }
      }
    }

    scene room {
      use bin as first { position = [1, 0, 0]; select size = large; lid.color = "red" }
      use bin as second { remove lid; remove hinge }  # An open bin.
    }

Each block is about one object, and its paths, such as `shelf/bin/lid`, lead down from that object.

| Statement | Meaning |
|-|-|
| `NAME = VALUE`, `PATH.NAME = VALUE` | Declares or overrides a property, here or deep inside. A value is a JSON number or string, `true`, `false` or a list. |
| `add NAME = VALUE`, `add PATH.NAME = VALUE` | Sets a property, whether or not it's there. In every other way it's a setting. |
| `object NAME { … }` | Adds a child. |
| `use TEMPLATE as NAME { … }` | Adds a copy of a template. The block overrides it, and can add children. |
| `use TEMPLATE as NAME count N step [X, Y, Z] { … }` | Adds a row of copies. |
| `joint NAME from PATH to PATH { … }` | Connects two objects. `.` is the block's own object. |
| `remove PATH` | Removes an object or a joint, with all that's inside it. |
| `select VARIANT = CHOICE`, `select PATH.VARIANT = CHOICE` | Chooses a variant of a copy. |
| `variant NAME default CHOICE { CHOICE { … } … }` | Declares alternatives. It goes directly in a template. |

Names are made of ASCII letters, digits, `_` and `-`. Semicolons and a child's or a choice's empty
block are optional, and `#` starts a comment. No word is reserved. But directly inside a variant's
braces, `object`, `use`, `joint`, `remove` and `variant` name a choice only if `{`, `;` or `}` comes
next. Otherwise they start a misplaced statement, which is an error.

After an `object`, a `use` or a `joint` with no block, only `;`, `}` or a comment may come next on the
line where it ends. So `use bin as b position = [5, 0, 0]` is an error that asks for braces. A block
may open on a later line. But **forgotten braces aren't caught if the setting is on the next line**:
however it's indented, it belongs to the enclosing block, and a `position` there moves that object.

**What wins.** From the weakest to the strongest: the template, its chosen variants in the order that
they're declared, the block of the `use`, and then each block further out. That goes for selections
as well as properties. Otherwise, a statement's place in its block doesn't matter.

**Overrides.** A setting is an override if it has a path, or is directly in the block of a `use`. It
needs a property that a weaker statement has given a value in that copy, or else `position` or
`rotation`. So `lid.colour = "red"` is an error, and a new property takes `add`. The other settings
declare their properties freely, so a misspelling in one can't be known, any more than in an `add`:
`object lid { postion = [0, 0, 1] }` builds, and moves nothing.

**Positions.** `position = [x, y, z]` and `rotation = [roll, pitch, yaw]` are relative to the parent,
and zero if they aren't set. Angles are in degrees, about the parent's x, y and z axes in that order.
They're overridden like any property, so a use's position replaces its template's own. The compiler
gives no meaning to any other property.

## Rows and patterns

    scene room {
      use bin as b count 3 step [0.4, 0, 0] { position = [1, 0, 0] }
      select b-*.size = large
      **/lid.color = "red"
      b-2/lid.color = "blue"  # An exception.
    }

**A row** is its uses written out: here `b-1`, `b-2` and `b-3`, each with that block, and no `b`. The
count is from 1 to 10000. Copy k starts from the block's `position`, or else the one that its template
and its own chosen variants give it, or else zero. Its `position` is that plus k − 1 steps along the
parent's axes, rounded to 9 decimal places. It has the line of the `use`, and takes the place of the
block's own setting. So it follows the template's values in the history, and a stronger block
replaces it whole.

**A pattern** can be the path of a setting, an `add`, a `select` or a `remove`, but not a joint's end
or a question to `explain`. A name that ends in `*` matches every name that begins with the rest, so
`*` is any child. `**` matches any number of names, or none. A pattern matches the objects and joints
that its block or a weaker one has added and that neither removes, but never the block's own object.

| In | Its targets are the matches |
|-|-|
| an override | that a weaker block has given the property. `position` and `rotation` are always there. |
| `select` | that have the variant. |
| `add`, `remove` | all of them. |

- It acts once on each target, as the statement would with that path written out, and skips the other
  matches. A pattern with no target is an error.
- Within a block, patterns are weaker than plain statements, wherever they stand. Two patterns in one
  block can't set the same property, or select the same variant, of one target.
- A block's `remove` patterns are all matched first, and may overlap. Its plain removals come next,
  and can't remove what a pattern took.

Most patterns take about as long as their written-out lines. A dozen broad ones over 14,400 bins take
0.2 seconds, and one for each of 28,800 shelves, such as `a0-17/*/lid.color = "red"`, under a
second. In a block with many, each is only tried on the paths that have its most distinctive stretch
between stars, here `a0-17/`. So thousands that differ only in their property would still be slow.

## Limits to watch for

- A misspelled statement among a variant's choices, such as `objet handle { … }`, is read as two
  choices. So is a choice of two words, such as `extra large { … }`.
- `add size = "large"` makes a property, and selects nothing. Write `select size = large`.
- `remove b/**` takes `b` too, since `**` can match no names. `remove b/*` empties it.
- A pattern that sets `position` moves joints too, and adds up with depth. So
  `b/**.position = [1, 0, 0]` puts a bin at x = 1, and its lid and hinge at x = 2.
- A template's pattern misses what its own variants add, since they're stronger than it is.
- A `select` pattern skips a removed copy. So removing one copy of a row can break an override in the
  row's block, if that needs a part of the choice that the pattern selects.
- Templates that nest hundreds deep, with a `**` pattern at each level, are slow.

## The flat scene

The output is `{"scene": NAME, "objects": […], "joints": […]}`. The first object is the scene itself,
and a parent comes before its children.

| Field of an entry | Holds |
|-|-|
| `path`, `parent` | Full paths, such as `/room/first/lid`. The scene's parent is null. |
| `world` | The combined `position`, and the `orientation` as a quaternion `[x, y, z, w]`. |
| `properties` | For each, its `value`, its `source` as FILE:LINE, and the `layer`, which names the scene or the copy that set it. |
| `template`, `variants` | For a copy, its template, and any choices in the same form as properties. |
| `from`, `to` | For a joint, the full paths of its parts. |

## What's proved, and what's tested

**In short,** it's proved that a scene that compiles has just the objects and joints that it declares
and doesn't remove, each with a path of its own. An outer override or selection wins, each history is
complete, a joint connects its own copy's parts, and an override of something that's missing is an
error. Reading your text, the arithmetic of positions and printing the answer are only tested. So is
that a valid scene does compile.

The rest of this section gives the details, and each exception.

### Proved

The proofs start after the files have been parsed, and stop before the flat scene is turned into
JSON. Each rule says what holds if a scene compiles, at any depth unless it says otherwise.

- **Objects.** The flat scene has each object and joint that the scene, its templates and their
  chosen variants declare, once and under the right parent, unless it's removed. It has nothing
  else, and no two declarations share a path.
- **Overrides.** A property's history has every value that was aimed at it and no other, in the order
  of "What wins", each with its statement's location and its layer. The flat scene has the last. So
  a value stands until a stronger statement overrides it, and the plain overrides directly in a
  scene's block are final.
- **Variants.** A variant's history has its default and then every selection, going outward, and the
  copy gets the last one's block. The plain selections directly in a scene's block are final.
- **Removals.** A removal takes its object and all that's inside it, and nothing else.
- **Patterns.** A pattern with no target is an error, in any block that the scene uses. A pattern in
  a setting or a removal acts on each of its targets and on nothing else. A `select` pattern acts on
  just the matching copies that have the variant and that its block or a weaker one adds. It skips
  a copy whose path falls under a `remove` in those blocks. That those are exactly the copies that
  they remove is only tested. In a history, a pattern comes before its block's plain statement.
- **Rows.** A row gives as many uses as its count, numbered in order, each with the row's template
  and block. Each has a position of its own, with the line of the `use`, which takes the place of
  the block's `position` in the history too. Working out those positions is only tested, and so is
  that the first copy stands where a single use would.
- **Missing objects.** An override, a removal or a selection is an error if its object is missing, or
  a weaker block has removed it. That holds in any block that the scene uses.
- **Missing properties.** An override never creates a property, other than a position or a rotation,
  unless it says `add`. That holds even if the object is removed later. A well-formed plain setting
  is refused only if it would break that rule, or its object is missing or removed. Telling an
  override from a declaration is part of parsing, so it's only tested.
- **Joints.** A joint's parent is the object or the copy whose block declares it. Its ends are the
  two that it names, in that order, looked up from that parent. They're different objects, and both
  are in the flat scene.
- **Copies.** A template or a block changes nothing outside the object that it's applied to, and
  erases no history. Rewriting one child of the scene itself adds or removes nothing outside that
  child, and changes no property's history there. That last part is proved when the templates are
  unchanged and no other statement changes line.
- **Poses.** An entry's pose in the world is its parent's, combined with its own. The arithmetic is
  only tested.
- **Output.** `build` doesn't start to write until the whole scene has compiled. Without `--only`, it
  hands all of the flat scene to the writer. No command writes to a name that ends in `.scene`,
  though a link with another name is followed.
- **One part.** `--only` takes any paths of the flat scene's objects, and no others. It keeps just the
  entries that "Building one part" lists, unchanged and in order. Each one's parent is kept too, and
  so are both ends of each joint. The bullets above are about the whole scene, before it's cut.

### Only tested

These are tested by examples, and by comparing random scenes with a separate, plain model:

- That a valid scene is accepted, and the words of each error. A compiler that refused more scenes
  could pass the proofs.
- That two patterns that clash are refused.
- Parsing, which includes rows, patterns and each statement's line number. Every form of statement
  is also tried among a variant's choices, and on the line of a child with no block, where it has to
  be refused.
- Joining the files, and choosing the scene.
- Turning `position` and `rotation` into an object's own pose, the arithmetic of combining two
  poses, and rounding. These are also compared with textbook rotations at random angles.
- The text that `build` and `explain` print, with every value, source and layer in it, and which
  statement `explain` blames for a removal.
- That many narrow patterns, and rows that aren't used, take little time.
- Reading the command line, and which of the three reasons is given for refusing a path in `--only`.
- That `--out` can't name an input, and replaces its file whole or not at all.

### Checked on every run

The limit on nesting isn't proved. It's checked as the program runs, and passing it is an ordinary
error. A few things that an earlier stage has ensured are checked too, where a bug would cause a
panic. Those include that a name has no slash, that no block removes its own object, that a used
template and a default choice exist, and that a parent is placed before its children.

## Working on it

`stet prove` proves the claims, and `stet test --scripts` runs the tests. NOTES.md has the rules that
must always hold, and the finer points of the language.

| To change | Start in src/ at |
|-|-|
| how text is read | parser.stet, and syntax.stet for what it makes |
| how children are expanded | compose.stet, and copies.stet for what a copy gets from its template |
| what a block's removals, selections and settings do | edits.stet, and selections.stet for which choice wins |
| what a pattern acts on | pattern.stet and targets.stet, and clues.stet for finding that quickly |
| what's printed | flat.stet, excerpt.stet, output.stet and explain.stet |
| what's proved | rules.stet for the whole result, and excerpt.stet for `--only`. meaning.stet spells out "What wins" for them, with scope_meaning.stet and pattern.stet |

A module's tests are beside it, and those in src/end_to_end/ run whole commands.
src/comparison.tests compares the compiler with the model, and the scripts in test/ try the built
program's speed and its largest inputs.
