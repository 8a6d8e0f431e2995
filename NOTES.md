# Notes

## Open questions
None.

## Rules that must always hold
1. An outer override always beats the template value that it targets.
2. A joint inside a copied template connects that copy's own parts. Both parts of any joint are in
   the flat scene that's written, even with `--only`.
3. Every final object has a unique path.
4. An override aimed at a missing object is an error, and is never ignored.
5. Changing one copy of a template changes no other copy.
6. A property's history is complete and in order, and ends with the value that the simulator gets.
7. An object moves and turns with everything that it's inside.
8. The outermost selection of a variant wins, and its history is complete and in order.
9. A removal takes all that's inside its object, and nothing else.
10. A statement is never mistaken for a variant's choices.
11. An override never creates a property, other than a position or a rotation, unless it says `add`.
12. A pattern acts on every one of its targets and on nothing else, and one with no target is never
    ignored.
13. A row gives the same objects, joints and values as its uses written out.
14. A scene with no rows or patterns builds and is explained just as it was before there were any,
    except that it may need a `;` after a child with no block.
15. Each entry that `--only` writes is exactly the one in the whole flat scene, in the same order.
16. Without `--only`, the whole flat scene is written.
17. A setting that directly follows a child with no block, on the same line, never changes the
    enclosing object.
18. A row's first copy stands where a single use with that block would, apart from rounding.

## Other rules that a user would notice
- One block can't set the same property, or select the same variant, twice, unless once is by a
  pattern and once by a plain statement. An `add` is a setting.
- A plain override may rely on a property that a pattern's `add` in the same block gives, since the
  pattern is weaker. A pattern's override can't rely on any `add` in its own block.
- A `select` pattern skips a copy that its own block or a weaker one removes. That copy needn't have
  the choice, and `explain` doesn't list the pattern for it.
- If several of a block's `remove` patterns take an object, `explain` blames the one that's written
  first.
- A row's count may have leading zeros. `count =` is always a setting, and never starts a row.
- A row whose positions don't fit in a 64-bit float is a mistake at its `use`, even if a stronger
  block moves or removes that copy. The k − 1 steps have to fit by themselves too. It's reported in
  all of the files, unless it takes a template's position to overflow. Then the scene has to use it.
- An override of a property that isn't there is an error, even if a stronger block overrides the
  value or removes the object. A choice that wasn't chosen gives no property.
- That error lists the properties that the object has by then, always with `position` and
  `rotation`, and mentions `add`. For one of the object's variants it also says to use `select`, and
  for a joint's `from` or `to`, to `remove` the joint and declare another.
- A missing object or property, a pattern with no target and two patterns that clash are found only
  in the templates and choices that the scene uses. A template's pattern needs a target in each copy.
- Removing a joint's part without the joint is an error.
- A removed object is missing for the block that removed it, and for every stronger one. Its name
  can't be used again, so to swap a part, use a variant.
- A block can only aim at what it or a weaker block has added. But joints are connected last, so a
  template's joint may name a part that a variant or the use adds to that copy.
- A joint connects two different objects, and has no children. Its ends can't be overridden: remove
  it, and add another.
- A template can't select its own variants, and a scene has none.
- A selection of a choice that doesn't exist is an error, even if a stronger selection beats it.
- Syntax errors, unknown templates and templates that contain themselves are reported in all of the
  files.
- A line ends with LF or CR LF. A CR alone doesn't end a line or a comment.
- Only the first mistake is reported, and nothing is written then. `explain` needs a valid scene too,
  though it can tell of a removed object.
- `--only` takes a path just as the flat scene spells it, so `/room/` and `room` name nothing. A
  removed joint is reported as removed. Of several wrong paths, the first is reported.
- For a path that names nothing, `explain` and `--only` add that every path starts with `/room`, the
  scene's own, only if it doesn't begin with `/room/`.
- `--out` replaces a regular file whole or not at all. Its test for `.scene` goes by the name as it's
  given, so it doesn't cover `.SCENE`, or a link with another name to a scene file that isn't an input.
- A property's number is passed on as it was written, and has to fit in a 64-bit float. World
  positions and a row's are rounded to 9 decimal places, and orientations to 12.
- In a string, half of a surrogate pair, such as `\ud800`, becomes U+FFFD.
- One narrow pattern for each of thousands of objects takes at most a few times as long as the
  written-out lines.
- Only memory limits a scene's size. An unused scene or template costs about the same whatever its
  rows' counts.
- Objects can nest 1,000 deep, counting the scene, and so can the lists in any one value. SPEC.md
  gives no limit: this one turns a stack overflow into an ordinary error.
