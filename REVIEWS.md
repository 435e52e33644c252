# Reviews
Both bugs below have since been mended, and the owner has settled the three questions.

## 2027-01-08, at 87eb17e
One bug, in speed. No wrong answer and no panic.

### Bug: locked sets and located nodes take minutes on a corridor whose layout repeats
**Input.** A corridor has a bay every 10 m, with eight sensors in each. Sensor 8i + j is at (10i + x, y), where (x, y) is item j, from 0, of:

    (0, 2), (3, 14), (4, 2), (4, 12), (5, 16), (6, 8), (7, 3), (7, 15)

Every two sensors that are at most 8 m apart have a bar. Shuffle the bars, give them to `Framework.of`, and call `locked_sets()` or `located_nodes([0, 1, 2])`.

**Right answer.** For 10,000 sensors, 2,499 locked sets, in seconds. These are all distances between near neighbors. The README's corridor of that size takes 77 ms, and this one takes under a second if the range is 7 m or 9 m.

**What it did.** It returned the 2,499 sets after nine minutes. Building the framework took 83 ms.

| Sensors | Distances | `locked_sets`, bars sorted | `locked_sets`, shuffled | `located_nodes`, shuffled |
|-:|-:|-:|-:|-:|
| 2,000 | 4,994 | 0.9 s | 4.1 s | 4.4 s |
| 4,000 | 9,994 | 3.5 s | 30 s | 30 s |
| 10,000 | 24,994 | 46 s | 535 s | stopped after six minutes |

The README admits a cubic worst case, but shows it only for a "zipper" that's built to be slow. This layout was drawn at random. It's rare: 3 of 8,079 random repeating layouts were slow like this. At 2,000 sensors it's at the edge of the "few seconds" in NOTES.md.

The zipper's own times in the README are for its bars in order. At 4,000 nodes it took 14 s in order and 64 s shuffled, and at 10,000 it took 193 s in order.

### For the owner to decide
The README names each of these limits, so they aren't counted as bugs. Each could hurt a user.
1. **Should `suggested_bars_from` return pairs that weren't listed?** This is the open question in NOTES.md. With four nodes, bars 0-1, 1-2, 2-3 and the one candidate 3-0, it returns 3-0 and 1-3, and nothing marks where the candidates end. The ticket asks for the chosen candidates, because other pairs can't be measured. It matters more than the README's table suggests: on a square field of 2,000 sensors, with 4,000 distances and the other 2,000 pairs in range as candidates, 194 of 692 suggestions were out of range. The longest was 33 times the range.
2. **Should the section on locating warn about anchors in a line, as along a wall?** With bars 3-0, 3-1, 3-2, anchors 0, 1, 2 locate node 3. If they're at (0, 0), (1, 0) and (2, 0), then both (1, 1) and (1, −1) fit. The README asks for general position, but in an earlier section, and warns only of flexing.
3. **Is it acceptable to leave out a sensor that's pinned down?** Take seven nodes, with bars 3-0, 3-1, and one between every two of 2 to 6 except 2-3. Anchors 0, 1, 2 locate only themselves. Yet 2 to 6 are a locked set, so node 3's distance to all three anchors is known. The ticket on locking accepted this, and it can cost only a needless measurement.

### What was tried
All of it went through a separate program that adds the package.
- 10,000 random frameworks of 0 to 10 nodes, with repeated and reversed bars. Every question was checked against an independent model that uses the rank of the rigidity matrix and tries every set. Half were built a node and a bar at a time, with refused bars in between. Candidates and anchors were empty, repeated, too few, missing, and the largest and smallest Ints. All agreed.
- The times on 21 shapes of 2,000 and 10,000 nodes, in order and shuffled: scattered fields, rings, strips, grids, wheels, fans, hubs and chains of small locked sets. The slowest call took 0.13 s at 2,000 nodes, and 3.6 s at 10,000.
- The time of `locked_sets()` on the 8,079 repeating layouts, at 500 sensors each, and then on the slowest at larger sizes.
- slow/prove-as-user.sh, which passes.
- Each sentence that the README calls proved was read against its claims. None says more than they do.

## 2027-01-08, a second review, at d5e75fa
One new bug, in speed. No wrong answer and no panic. The bug and the three questions above are still open.

### Bug: a full table of distances can take minutes when some are given twice
**Input.** Both lists have every distance among n nodes.
- **A.** Each new node is measured to every earlier one, latest first, from both ends. For a from 1 up, and b from a − 1 down to 0, give a-b and then b-a. Call `Framework.of`.
- **B.** A strip of triangles is followed by the full table. For a from 0 up, give a-(a+1) and a-(a+2), where those nodes exist. Then for a from 0 up, and b from n − 1 down to a + 1, give a-b. At 6,000 nodes, one bar in 1,500 is a repeat. Call `Framework.of`, which is quick here, and then `essential_bars()`.

**Right answer.** Freedom 0 and no essential bar, in about a second. Repeats are allowed, and the same lists without them take 0.2 s at most. The README says that `Framework.of` "skips the search for a bar inside a rigid set that it has already found", and recommends it for a full table.

**What it did.** It gave the right answers, in a time that grows with the cube of the nodes.

| Nodes | Distances | A: `Framework.of` | A without repeats | B: `essential_bars` | B without repeats |
|-:|-:|-:|-:|-:|-:|
| 2,000 | 2 million | 4.9 s | 26 ms | 9.1 s | 6 ms |
| 4,000 | 8 million | 38 s | 99 ms | 71 s | 24 ms |
| 6,000 | 18 million | 131 s | 211 ms | 223 s | 48 ms |

`locked_sets()` and `located_nodes([0, 1, 2])` are as slow on A, at 5 s each for 2,000 nodes. With b counting up, A's very same bars take 1.1 s at 6,000.

This is milder than the bug above. It takes millions of bars, most orders with repeats were quick, and the README admits a worst case of nodes times bars for building. But nothing warns that repeats can bring that on, or that `essential_bars()` can be this slow.

### More on the corridor's bug
It breaks the limit in NOTES.md, of a few seconds for 2,000 sensors with 10,000 distances. Give each of that corridor's 4,994 distances from both ends, as sensors that each report their neighbors would, and shuffle the 9,988 bars. `locked_sets()` and `located_nodes([0, 1, 2])` then took about 8 s each, in each of three shuffles, against 2.7 s without the repeats.

### What was tried
The first review checked answers up to 10 nodes, so this one tried larger frameworks, dense ones, repeats and memory. It used a separate program that adds the package.
- 4,000 frameworks of 15 to 60 nodes: scattered fields, nested blocks that share two nodes, bodies pinned together, and barely rigid ones. Every question was checked against an independent model that uses the rigidity matrix and takes away each two nodes. `locking()` and each locked set were also checked by the rank of a random stress. All agreed. Of these, 780 were locked, 678 folded and 178 snapped.
- Each was built partly by `Framework.of` and partly by `add_bar`, with `overbraced_set` in between, and with changes undone by going back to a copy. None of that changed an answer or a suggestion.
- The times on 30 shapes in four orders each, among them tags with fixed beacons, gateways, trusses, partly braced grids, streets, rooms and repeated readings. The slowest call took 0.4 s at 2,000 nodes. At 10,000 all took under 3 s, except on a strip with each bar given ten times, which took up to 13 s.
- Full tables of 2,000 nodes in some 30 orders, with and without repeats. None was slow without them.
- `locked_sets()` on ten shapes of up to 40,000 nodes. Memory stayed linear, and was 69 MB at most. The time grew about with the square of the nodes, to 28 s for a scattered field and 51 s at worst.
- The ticket's limit of one second, on 160 surveys of 2,000 sensors with 4,000 distances and up to 10,000 candidates. The slowest took 18 ms.
- The README's three examples, copied out as they stand, and the demo. All work.
