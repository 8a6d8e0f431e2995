# Notes

## Open questions
SPEC.md is a short brief, so these were decided without its owner.

- **Which format does the simulator read?** None is named, so the flat scene is JSON, and scenes are
  written in a small language of their own.
- **What happens to a joint when one of its parts is removed?** It's an error until the joint is
  removed too. Dropping it silently could leave a part loose in the simulation.
- **May an override name a property that its object doesn't have yet?** Yes, it adds the property,
  so a misspelled property isn't caught. A misspelled object is.

## Rules that must always hold
1. An outer override always beats the template value that it targets.
2. A joint inside a copied template connects that copy's own parts, and both are in the flat scene.
3. Every final object has a unique path.
4. An override aimed at a missing object is an error, and is never ignored.
5. Changing one copy of a template changes no other copy.
6. A property's history is complete and in order, and ends with the value that the simulator gets.
7. An object moves and turns with everything that it's inside.
