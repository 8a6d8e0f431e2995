# Reviews

## 2027-01-07, at 07f97a5

One bug, which is about time. No wrong answer, lost data or panic was found.

### Bug: one narrow pattern for each shelf takes five minutes, where written-out lines take a second

Input: examples/parts.scene, and a generated room of 57,600 bins in which each shelf has one line
that colors its bins' lids.

    python3 - > tmp/n.scene <<'END'
    print('scene s {')
    for a in range(4):
        print(f'use shelf as a{a} count 7200 step [1, 0, 0]')
        for i in range(1, 7201): print(f'a{a}-{i}/*/lid.color = "red"')
    print('}')
    END
    tmp/main build examples/parts.scene tmp/n.scene | sha256sum

Right answer: the scene in a few seconds. Each pattern names one shelf and has two targets. With
`left` and `right` written out on the same line in place of `*`, the same bytes take under a second.

What the program did: it gave the right output, after five minutes of silence.

| Rows | Bins | Patterns | With patterns | Written out |
|-|-|-|-|-|
| 1 | 14,400 | 7,200 | 4 s | 0.2 s |
| 2 | 28,800 | 14,400 | 60 s | 0.4 s |
| 4 | 57,600 | 28,800 | 298 s | 0.8 s |

At 14,400 bins, `select a0-N/*.size = large` or `remove a0-N/l*` for each shelf takes about 5 s too.
README.md says that broad patterns are quicker than thousands of narrow ones, but gives no hint of
minutes, and this room is under a quarter of the million entries that it says take 4 seconds.

### For the owner to decide

Each of these is as README.md or NOTES.md says, but could hurt a user. `bin` and `shelf` are from
examples/parts.scene. All but the fourth exit with 0 and give no warning.

1. **A misspelled setting in a variant's choice loses its override.** With
   `template b { mass = 1; variant size default large { large { mas = 9 } } }`, a copy has
   `mass` 1 and `mas` 9. Likewise `object lid { postion = [0, 0, 1] }` moves nothing.
2. **A row drops its template's position, even if the row gives none.** With
   `template lamp { position = [0, 0, 2] }`, `use lamp as one` is 2 m up, and
   `use lamp as r count 2 step [1, 0, 0]` puts both lamps on the floor.
3. **`--only` writes a joint's far end as an empty shell.** If a rack is bolted to `floor`,
   `--only /s/rack` writes `floor`, which the ticket leaves out, but not `floor/slab` or the joint
   that holds the floor to a wall. This is NOTES.md's open question. And `--only /s/rack/b` writes
   the rack without its bolt, as the ticket asks, so there the rack stands loose.
4. **Removing one copy can break a scene that built.**
   `use shelf as r count 3 step [1, 0, 0] { lamp.lumens = 5 }; select r-*.lighting = strip` builds.
   Add `remove r-2`, and it fails with "there's no /s/r-2/lamp", since the pattern skips that copy.
   With the `select` in the row's own block, it builds.
5. **`remove b/**` removes `b` itself,** since `**` can match no names. To empty it takes `remove b/*`.
6. **`add` makes a property that only looks like a choice or a joint's end.**
   `use bin as b { add size = "large" }` gives a small bin whose `size` property is "large".
   Without `add` it's an error, whose message ends by suggesting `add`.

### What was tried

- About 46,000 random scenes, a fifth of them invalid, against a model in Python that wasn't
  committed. They mixed templates, variants, rows, patterns, removals and joints, with keywords as
  names and both line endings. Exit codes, order, values, sources, world poses, the lines in
  `explain`'s histories and `--only` all agreed.
- Odd text: `#` and escapes in strings, control characters, a lone CR, bytes that aren't UTF-8, huge
  and tiny numbers, an empty file, one cut short, one given twice, and the output piped back in.
- `--out` naming an input by a link or another spelling, a dangling link, a pipe, a folder, a file
  size limit and a kill while writing, and printing to a full device. No input was overwritten, and
  a failed write left the old output.
- `--only` with an empty path, a pattern, a joint, a removed joint and a mistake elsewhere.
- The limits: objects and lists 1,000 and 1,001 deep, a chain and a cycle of 100,000 templates,
  200,000 properties or removals, 5,000 variants, and a million entries (3.9 s, 1.1 GB).
- Templates nested 997 deep, each with a variant and `remove **/q`, were stopped after 150 s. At 300
  deep they take 2 s. No real stockroom is that deep, so it isn't counted as a bug.

## 2027-01-07, second review, at c1a3345

No new bug. The code hasn't changed since the review above, so its bug about narrow patterns is
still open. This review looked where that one didn't.

### For the owner to decide

None of these breaks a written rule, but each could hurt a user. All exit with 0 and give no warning.

1. **Forgetting a child's braces moves the whole room.** In
   `scene s { object floor; use bin as b position = [5, 0, 0] }`, the position is the scene's, so the
   floor moves 5 m too. Likewise `use bin as b count = 3 step = [1, 0, 0]` gives one bin, and gives
   the scene a `count` and a `step`. Both follow from semicolons being optional, even within a line.
2. **A misspelled statement among a variant's choices still vanishes.**
   `variant size default small { small; objet handle { mass = 1 } }` builds with no handle, since
   `objet` and `handle` are read as two more choices. So does `add handle { mass = 1 }`. And
   `extra large { mass = 9 }` is two choices, so `select size = extra` gets an empty one.
3. **Rows cost memory even in scenes that aren't being built.** With 1,000 practice scenes in an
   825 KB file, building one takes 10 GB and 15 s. Alone, that scene gives the same bytes with 55 MB
   in 0.2 s. With 100 scenes it's 1 GB, and with 500 it's 5 GB. README.md's 1 GB for a million
   entries gives no hint of this, as the scene has 43,201. It isn't counted as a bug, since it
   finished in seconds on a machine with 24 GB, but a laptop could run out.

       python3 - > tmp/many.scene <<'END'
       for n in range(1000):
           print(f'scene day{n} {{')
           for a in range(12):
               print(f'use bin as a{a} count 1200 step [0.4, 0, 0] {{ position = [0, {a}, 0] }}')
           print('}')
       END
       tmp/main build examples/parts.scene tmp/many.scene --scene day0 -o tmp/day0.json

4. **A template's pattern misses what its own variants add.** In
   `template t { use bin as a; **/lid.color = "red"; variant w default wide { wide { use bin as b } } }`,
   `a`'s lid is red and `b`'s stays gray. The plain `b/lid.color = "red"` there would be an error.
5. **A pattern that sets `position` moves joints too, and adds up with depth.**
   `b/*.position = [0, 0, 1]` moves the bin's hinge to its lid's spot. `b/**.position = [1, 0, 0]`
   puts the bin at x = 1 and its lid at x = 2.
6. **`--out` replaces a scene file that isn't an input.** If the output's name is left out, as in
   `build -o *.scene`, the first file is lost whenever the others build without it.

### What was tried

- 100,000 copies of the example scene with tokens dropped, moved, cut or inserted. None panicked, and
  each refusal had a file and a line and printed no scene. The 6,900 or so that built gave valid JSON
  with unique paths and the right source lines, and `explain` agreed on a random entry's values.
- Those that built, and had no `#` inserted, split into shuffled files beside a second scene, with
  byte-order marks, and with comments, tabs and line breaks between tokens. Only the sources changed.
- 50,000 spellings of numbers as positions, up to 70,000 digits long, against Python's rounding.
  Also half turns, and a row's count with a sign, an exponent, leading zeros or more than 64 bits.
- The command line: repeated, joined, empty and misplaced options, `-`, `--`, closed streams, and
  file names with quotes, line breaks or bytes that aren't UTF-8.
- `--out` naming an input by a hard link or through /dev/stdin, appending to /dev/stdout, a name of
  255 bytes, and a private file, which stayed private. Four builds wrote one file at once, 30 times,
  and a reader only ever saw whole scenes.
- Time, in other shapes: 57,600 uses on one line, as many joints, selections or `--only` options, a
  pattern in each of 28,800 blocks, 30,000 files, 50,000 choices, nested rows, and a list of a
  million points. Each took under 4 s.
- The deepest objects and the deepest list together, and 998 templates nested through rows in
  variants, with a 256 KB stack.
