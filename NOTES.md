# Notes

## Open questions
SPEC.md is a short brief, so these were decided without its owner.

- **Which format does the simulator read?** None is named, so the flat scene is JSON, and scenes are
  written in a small language of their own.
- **What happens to a joint when one of its parts is removed?** It's an error until the joint is
  removed too. Dropping it silently could leave a part loose in the simulation.
- **May an override name a property that its object doesn't have yet?** Yes, it adds the property,
  so a misspelled property isn't caught. A misspelled object is. `postion = [1, 2, 3]` moves nothing,
  `size = "large"` without `select` chooses nothing, and `hinge.to = "door"` reconnects nothing, all
  without a warning. The alternative is to mark new properties, and refuse any other unknown name.
- **Should a missing object be an error in a choice, template or scene that isn't used?** It's only
  found in what the scene uses, so a typo in a choice waits until someone selects it. Trying every
  choice would find it sooner, but a choice may rely on what another variant's choice adds.
- **Should a scene's size have a limit?** It has none but memory. Twenty templates that each use the
  next one twice make two million objects and take 1.3 GB, and each further one doubles that.

## Rules that must always hold
1. An outer override always beats the template value that it targets.
2. A joint inside a copied template connects that copy's own parts, and both are in the flat scene.
3. Every final object has a unique path.
4. An override aimed at a missing object is an error, and is never ignored.
5. Changing one copy of a template changes no other copy.
6. A property's history is complete and in order, and ends with the value that the simulator gets.
7. An object moves and turns with everything that it's inside.
8. The outermost selection of a variant wins, and its history is complete and in order.
9. A removal takes all that's inside its object, and nothing else.
10. A statement is never mistaken for a variant's choices.

## Other rules that a user would notice
- One block can't set the same property, or select the same variant, twice.
- A removed object is missing for the block that removed it, and for every stronger one. Its name
  can't be used again, so to swap a part, use a variant.
- A block can only aim at what it or a weaker block has added. But joints are connected last, so a
  template's joint may name a part that a variant or the use adds to that copy.
- A joint connects two different objects, and has no children. Its ends can't be overridden: remove
  it, and add another.
- A template can't select its own variants, and a scene has none.
- A selection of a choice that doesn't exist is an error, even if a stronger selection beats it.
- Syntax errors, unknown templates and templates that contain themselves are reported in all of the
  files.
- A line ends with LF or CR LF. A CR alone doesn't end a line or a comment.
- Only the first mistake is reported, and nothing is written then. `explain` needs a valid scene too,
  though it can tell of a removed object.
- `--out` can't name an input file, and replaces a regular file whole or not at all.
- A property's number is passed on as it was written, and has to fit in a 64-bit float. World
  positions are rounded to 9 decimal places, and orientations to 12.
- In a string, half of a surrogate pair, such as `\ud800`, becomes U+FFFD.
- Objects can nest 1,000 deep, counting the scene, and so can the lists in any one value. SPEC.md
  gives no limit: this one turns a stack overflow into an ordinary error.
