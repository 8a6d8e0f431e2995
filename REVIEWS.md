# Reviews

## 2027-01-07, at 07f97a5

One bug, which is about time. No wrong answer, lost data or panic was found.

### Bug: one narrow pattern for each shelf takes five minutes, where written-out lines take a second

Input: examples/parts.scene, and a generated room of 57,600 bins in which each shelf has one line
that colors its bins' lids.

    python3 - > tmp/n.scene <<'END'
    print('scene s {')
    for a in range(4):
        print(f'use shelf as a{a} count 7200 step [1, 0, 0]')
        for i in range(1, 7201): print(f'a{a}-{i}/*/lid.color = "red"')
    print('}')
    END
    tmp/main build examples/parts.scene tmp/n.scene | sha256sum

Right answer: the scene in a few seconds. Each pattern names one shelf and has two targets. With
`left` and `right` written out on the same line in place of `*`, the same bytes take under a second.

What the program did: it gave the right output, after five minutes of silence.

| Rows | Bins | Patterns | With patterns | Written out |
|-|-|-|-|-|
| 1 | 14,400 | 7,200 | 4 s | 0.2 s |
| 2 | 28,800 | 14,400 | 60 s | 0.4 s |
| 4 | 57,600 | 28,800 | 298 s | 0.8 s |

At 14,400 bins, `select a0-N/*.size = large` or `remove a0-N/l*` for each shelf takes about 5 s too.
README.md says that broad patterns are quicker than thousands of narrow ones, but gives no hint of
minutes, and this room is under a quarter of the million entries that it says take 4 seconds.

### For the owner to decide

Each of these is as README.md or NOTES.md says, but could hurt a user. `bin` and `shelf` are from
examples/parts.scene. All but the fourth exit with 0 and give no warning.

1. **A misspelled setting in a variant's choice loses its override.** With
   `template b { mass = 1; variant size default large { large { mas = 9 } } }`, a copy has
   `mass` 1 and `mas` 9. Likewise `object lid { postion = [0, 0, 1] }` moves nothing.
2. **A row drops its template's position, even if the row gives none.** With
   `template lamp { position = [0, 0, 2] }`, `use lamp as one` is 2 m up, and
   `use lamp as r count 2 step [1, 0, 0]` puts both lamps on the floor.
3. **`--only` writes a joint's far end as an empty shell.** If a rack is bolted to `floor`,
   `--only /s/rack` writes `floor`, which the ticket leaves out, but not `floor/slab` or the joint
   that holds the floor to a wall. This is NOTES.md's open question. And `--only /s/rack/b` writes
   the rack without its bolt, as the ticket asks, so there the rack stands loose.
4. **Removing one copy can break a scene that built.**
   `use shelf as r count 3 step [1, 0, 0] { lamp.lumens = 5 }; select r-*.lighting = strip` builds.
   Add `remove r-2`, and it fails with "there's no /s/r-2/lamp", since the pattern skips that copy.
   With the `select` in the row's own block, it builds.
5. **`remove b/**` removes `b` itself,** since `**` can match no names. To empty it takes `remove b/*`.
6. **`add` makes a property that only looks like a choice or a joint's end.**
   `use bin as b { add size = "large" }` gives a small bin whose `size` property is "large".
   Without `add` it's an error, whose message ends by suggesting `add`.

### What was tried

- About 46,000 random scenes, a fifth of them invalid, against a model in Python that wasn't
  committed. They mixed templates, variants, rows, patterns, removals and joints, with keywords as
  names and both line endings. Exit codes, order, values, sources, world poses, the lines in
  `explain`'s histories and `--only` all agreed.
- Odd text: `#` and escapes in strings, control characters, a lone CR, bytes that aren't UTF-8, huge
  and tiny numbers, an empty file, one cut short, one given twice, and the output piped back in.
- `--out` naming an input by a link or another spelling, a dangling link, a pipe, a folder, a file
  size limit and a kill while writing, and printing to a full device. No input was overwritten, and
  a failed write left the old output.
- `--only` with an empty path, a pattern, a joint, a removed joint and a mistake elsewhere.
- The limits: objects and lists 1,000 and 1,001 deep, a chain and a cycle of 100,000 templates,
  200,000 properties or removals, 5,000 variants, and a million entries (3.9 s, 1.1 GB).
- Templates nested 997 deep, each with a variant and `remove **/q`, were stopped after 150 s. At 300
  deep they take 2 s. No real stockroom is that deep, so it isn't counted as a bug.
