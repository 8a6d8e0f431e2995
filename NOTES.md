# Notes

## Rules that must always hold
- An outer override always beats the template value that it targets, and the outermost selection of
  a variant wins.
- The history of a property or a variant is complete and in order, and ends with what the simulator
  gets.
- Every final object has a unique path.
- A joint inside a copied template connects that copy's own parts. Both parts of any joint are in
  the flat scene that's written, even with `--only`.
- An override aimed at a missing object is an error, and so is a pattern with no target. Neither is
  ever ignored.
- An override never creates a property, other than a position or a rotation, unless it says `add`.
- Changing one copy of a template changes no other copy.
- An object moves and turns with everything that it's inside.
- A removal takes all that's inside its object, and nothing else.
- A pattern acts on every one of its targets and on nothing else.
- A row gives the same objects, joints and values as its uses written out. Its first copy stands
  where a single use with that block would, apart from rounding.
- The whole flat scene is written, unless `--only` asks for a part. Then each entry is exactly the
  one in the whole, in the same order.
- A statement is never mistaken for a variant's choices.
- A setting that directly follows a child with no block, on the same line, never changes the
  enclosing object.

## Other rules that a user would notice
README.md gives the rest.

### Text and numbers
- A line ends with LF or CR LF. A CR alone doesn't end a line or a comment.
- In a string, half of a surrogate pair, such as `\ud800`, becomes U+FFFD.
- A property's number is passed on as it was written, and has to fit in a 64-bit float. World
  positions are rounded to 9 decimal places, and orientations to 12.
- Objects can nest 1,000 deep, counting the scene, and so can the lists in any one value. SPEC.md
  gives no limit: this one turns a stack overflow into an ordinary error. Otherwise only memory
  limits a scene's size.

### Settings and selections
- One block can't set the same property, or select the same variant, twice, unless once is by a
  pattern and once by a plain statement.
- A plain override may rely on a property that a pattern's `add` in the same block gives.
- An override of a property that isn't there is an error, even if a stronger block overrides the
  value or removes the object. A choice that wasn't chosen gives no property.
- That error lists the properties that the object has by then, always with `position` and
  `rotation`, and mentions `add`. For one of the object's variants it also says to use `select`, and
  for a joint's `from` or `to`, to `remove` the joint and declare another.
- A template can't select its own variants, and a scene has none.
- A selection of a choice that doesn't exist is an error, even if a stronger selection beats it.
- A removed copy that a `select` pattern skips needn't have the choice, and `explain` doesn't list
  the pattern for it.

### Removals and joints
- A removed object is missing for the block that removed it, and for every stronger one. Its name
  can't be used again, so to swap a part, use a variant.
- If several of a block's `remove` patterns take an object, `explain` blames the one that's written
  first.
- Removing a joint's part without the joint is an error.
- A block can only aim at what it or a weaker block has added. But joints are connected last, so a
  template's joint may name a part that a variant or the use adds to that copy.
- A joint has no children. Its ends can't be overridden: remove it, and add another.

### Rows
- A row's count may have leading zeros. `count =` is always a setting, and never starts a row.
- A row whose positions don't fit in a 64-bit float is a mistake at its `use`, even if a stronger
  block moves or removes that copy. The k − 1 steps have to fit by themselves too. It's reported in
  all of the files, unless it takes a template's position to overflow. Then the scene has to use it.

### Which mistakes are reported
- Only the first mistake is reported, and nothing is written then. `explain` needs a valid scene too,
  though it can tell of a removed object.
- Syntax errors, unknown templates and templates that contain themselves are reported in all of the
  files.
- A missing object or property, a pattern with no target and two patterns that clash are found only
  in the templates and choices that the scene uses. A template's pattern needs a target in each copy.

### The command line
- `--only` takes a path just as the flat scene spells it, so `/room/` and `room` name nothing. A
  removed joint is reported as removed. Of several wrong paths, the first is reported.
- For a path that names nothing, `explain` and `--only` add that every path starts with `/room`, the
  scene's own, only if it doesn't begin with `/room/`.
- `--out` tests for `.scene` in the name as it's given, so it doesn't refuse `.SCENE`.
