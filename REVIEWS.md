# Reviews

## 2027-01-08, at 87eb17e
One bug, in speed. No wrong answer and no panic.

### Bug: locked sets and located nodes take minutes on a corridor whose layout repeats
**Input.** A corridor has a bay every 10 m, with eight sensors in each. Sensor 8i + j is at (10i + x, y), where (x, y) is item j, from 0, of:

    (0, 2), (3, 14), (4, 2), (4, 12), (5, 16), (6, 8), (7, 3), (7, 15)

Every two sensors that are at most 8 m apart have a bar. Shuffle the bars, give them to `Framework.of`, and call `locked_sets()` or `located_nodes([0, 1, 2])`.

**Right answer.** For 10,000 sensors, 2,499 locked sets, in seconds. These are all distances between near neighbors. The README's corridor of that size takes 77 ms, and this one takes under a second if the range is 7 m or 9 m.

**What it did.** It returned the 2,499 sets after nine minutes. Building the framework took 83 ms.

| Sensors | Distances | `locked_sets`, bars sorted | `locked_sets`, shuffled | `located_nodes`, shuffled |
|-:|-:|-:|-:|-:|
| 2,000 | 4,994 | 0.9 s | 4.1 s | 4.4 s |
| 4,000 | 9,994 | 3.5 s | 30 s | 30 s |
| 10,000 | 24,994 | 46 s | 535 s | stopped after six minutes |

The README admits a cubic worst case, but shows it only for a "zipper" that's built to be slow. This layout was drawn at random. It's rare: 3 of 8,079 random repeating layouts were slow like this. At 2,000 sensors it's at the edge of the "few seconds" in NOTES.md.

The zipper's own times in the README are for its bars in order. At 4,000 nodes it took 14 s in order and 64 s shuffled, and at 10,000 it took 193 s in order.

### For the owner to decide
The README names each of these limits, so they aren't counted as bugs. Each could hurt a user.
1. **Should `suggested_bars_from` return pairs that weren't listed?** This is the open question in NOTES.md. With four nodes, bars 0-1, 1-2, 2-3 and the one candidate 3-0, it returns 3-0 and 1-3, and nothing marks where the candidates end. The ticket asks for the chosen candidates, because other pairs can't be measured. It matters more than the README's table suggests: on a square field of 2,000 sensors, with 4,000 distances and the other 2,000 pairs in range as candidates, 194 of 692 suggestions were out of range. The longest was 33 times the range.
2. **Should the section on locating warn about anchors in a line, as along a wall?** With bars 3-0, 3-1, 3-2, anchors 0, 1, 2 locate node 3. If they're at (0, 0), (1, 0) and (2, 0), then both (1, 1) and (1, −1) fit. The README asks for general position, but in an earlier section, and warns only of flexing.
3. **Is it acceptable to leave out a sensor that's pinned down?** Take seven nodes, with bars 3-0, 3-1, and one between every two of 2 to 6 except 2-3. Anchors 0, 1, 2 locate only themselves. Yet 2 to 6 are a locked set, so node 3's distance to all three anchors is known. The ticket on locking accepted this, and it can cost only a needless measurement.

### What was tried
All of it went through a separate program that adds the package.
- 10,000 random frameworks of 0 to 10 nodes, with repeated and reversed bars. Every question was checked against an independent model that uses the rank of the rigidity matrix and tries every set. Half were built a node and a bar at a time, with refused bars in between. Candidates and anchors were empty, repeated, too few, missing, and the largest and smallest Ints. All agreed.
- The times on 21 shapes of 2,000 and 10,000 nodes, in order and shuffled: scattered fields, rings, strips, grids, wheels, fans, hubs and chains of small locked sets. The slowest call took 0.13 s at 2,000 nodes, and 3.6 s at 10,000.
- The time of `locked_sets()` on the 8,079 repeating layouts, at 500 sensors each, and then on the slowest at larger sizes.
- slow/prove-as-user.sh, which passes.
- Each sentence that the README calls proved was read against its claims. None says more than they do.
