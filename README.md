# rigidity
Tells whether a framework of fixed-length bars holds its shape in the plane, as a sketching tool or a sensor positioning system needs to know. It finds the rigid clusters, the hinges between them, the redundant bars and the freedom that's left, and suggests bars that would stiffen the whole. It also tells which shapes are locked, so that they can't even fold over, and which sensors are located. It plays the pebble game, so it needs only which nodes are joined, and no lengths or coordinates.

Add it to a program with `stet add PATH/TO/THIS/FOLDER local/rigidity`, and then:

    import local/rigidity { Bar, Framework }

    test "a square needs one diagonal" {
      var square = Framework.new(4)  // The nodes are 0 to 3.
      for (a, b) in [(0, 1), (1, 2), (2, 3), (3, 0)] { _ = square.add_bar(a, b) }
      expect square.freedom() == 1
      expect square.clusters() == [[0, 1], [0, 3], [1, 2], [2, 3]]
      expect square.suggested_bars() == [Bar { a: 1, b: 3 }]

      expect square.add_bar(1, 3) == :accepted and square.is_rigid()
      expect square.add_bar(0, 2) == :redundant([0, 1, 2, 3])
    }

demo/main.stet is a whole program, which `stet build demo/main.stet -o tmp/demo` builds.

| Call | What it does |
|-|-|
| `Framework.new(node_count)` | Makes a framework without bars. |
| `Framework.of(node_count, bars)` | Makes one from a list of `Bar { a, b }`, added in order. |
| `add_node()`, `node_count()` | Adds a node and returns its number, or counts the nodes. |
| `add_bar(a, b)` | Returns `:accepted`, or `:redundant(nodes)` with the overbraced set responsible. |
| `accepted()`, `redundant()` | List the bars of each kind, in the order that they were added. |
| `overbraced_set(a, b)` | Returns the smallest set that a bar overbraces or would overbrace, or none if that distance is still free. It adds no bar, and changes no later answer. For a redundant bar it always gives the same set, so you can ask after `Framework.of`. |
| `freedom()`, `is_rigid()` | Counts the independent ways to flex, not counting sliding or turning the whole. A rigid framework has 0. |
| `clusters()` | Returns the largest sets of nodes that hold their shape. A node without bars is a cluster of one. |
| `hinges()` | Returns each node that clusters share, as `Hinge { node, clusters }`, with their positions in `clusters()`. |
| `suggested_bars()` | Returns one new bar for each freedom. In a connected framework, each joins two nodes that have a neighbor in common. |
| `suggested_bars_from(candidates)` | Returns one new bar for each freedom, drawn from your list of pairs for as long as that has any that help. |
| `essential_bars()` | Returns each bar whose loss alone would raise the freedom, as given and in the order added. No copy of a repeated bar is essential. |
| `locking()` | Returns `:locked`, or else the first reason why not: `:flexes`, `:folds(a, b)` or `:snaps(bar)`. |
| `locked_sets()` | Returns each locked set of four or more nodes that lies in no larger one. |
| `located_nodes(anchors)` | Returns the nodes whose positions follow from those of the anchors. |

Sets of nodes, clusters, hinges and locked sets come in ascending order. A call that names a missing node, or the same node twice, fails with a `BarError` and changes nothing. That's `:no_such_node` with the first end that's missing, or else `:same_node`, and a call that takes a list of bars fails with the error of the first bad one, even if it wouldn't have been needed. A node count is a `Size`, so a negative one panics in your own code, and one from outside needs `Size.of` first. A bar that's given again is redundant. Which bars are redundant, and which are suggested, does depend on the order: of a square's two diagonals, it's the later one that's spare. Bars can't be removed, so build a new framework from those that are left.

The answers are for points in general position. A special placement, such as three points in a line, can flex when the graph says that it's rigid. And rigid doesn't mean unique: two triangles that share a side can't flex, but one can be flipped over that side.

## Suggesting distances that can be measured
`suggested_bars()` doesn't know which sensors are in range of each other. If you do, give `suggested_bars_from` the pairs that could be measured, best first. It takes each one unless the framework's bars and the candidates taken before it already fix its distance, and returns them in the list's order, with their ends as given. The ends needn't have a neighbor in common. Asking adds no bar.

**If the candidates aren't enough to make the framework rigid, pairs that you didn't list come after them,** one for each freedom that's left. They're what `suggested_bars()` would give once the chosen candidates were added, so they may be out of range. Filter by your list to leave them out:

    test "a chain is braced by pairs that are in range, as far as they go" {
      chain = Framework.of(4, [Bar { a: 0, b: 1 }, Bar { a: 1, b: 2 }, Bar { a: 2, b: 3 }])
      in_range = [Bar { a: 3, b: 0 }, Bar { a: 0, b: 3 }, Bar { a: 0, b: 2 }, Bar { a: 1, b: 3 }]
      expect chain.suggested_bars_from(in_range) == [Bar { a: 3, b: 0 }, Bar { a: 0, b: 2 }]

      too_few = [Bar { a: 3, b: 0 }]
      suggested = chain.suggested_bars_from(too_few)
      expect suggested == [Bar { a: 3, b: 0 }, Bar { a: 1, b: 3 }]
      expect suggested.filter(bar => too_few.has(bar)) == [Bar { a: 3, b: 0 }]
    }

## Locked shapes and located sensors
A set of nodes is *locked* if the distances among them allow one shape only, apart from sliding, turning or mirroring the whole. Its distances are the bars with both ends in it, accepted or redundant, and a repeated bar is one distance. Up to three nodes are locked when every two are joined. Four or more are locked unless one of these applies, and `locking()` gives the first that does for the whole framework:
- `:flexes`: it isn't rigid.
- `:folds(a, b)`: the loss of two nodes would disconnect it. They're in ascending order, and are the pair with the lowest first node, and then the lowest second.
- `:snaps(bar)`: it wouldn't be rigid without one distance. That's the earliest such bar, as it was given.

*Anchors* are nodes whose positions are known. Here those are 0, 1 and 2:

    test "a sensor has a mirror position until it has a third distance" {
      var field = Framework.new(6)
      for (a, b) in [(3, 0), (3, 1), (4, 1), (4, 2), (3, 4), (5, 3), (5, 4)] { _ = field.add_bar(a, b) }
      expect field.located_nodes([0, 1, 2]) == [0, 1, 2, 3, 4]  // 5 could be on either side of 3-4.

      _ = field.add_bar(5, 2)
      expect field.located_nodes([0, 1, 2]) == [0, 1, 2, 3, 4, 5]
    }

Give the anchors in any order. Repeats are ignored, and the call fails with `:no_such_node` for the first that isn't a node. For this question alone, every two anchors count as joined. With three or more, the answer is the largest locked set that has them all, and with fewer it's just the anchors.

**The anchors mustn't all be in a line, or nearly so, as they would be along a wall. You have to check that yourself,** since the package has no coordinates. With bars 3-0, 3-1 and 3-2, anchors 0, 1 and 2 locate node 3. But if they're at (0, 0), (1, 0) and (2, 0), then (1, 1) and (1, −1) fit the same distances.

**A node that's left out may still be pinned down, in a way that this rule doesn't see.** For instance, a flap that can fold over still fixes the distance between the two nodes that it folds at, and that distance may be all that another sensor needed.

## What's proved
These rules hold for frameworks of any size. They're about which nodes are joined, and that they agree with geometry is only tested. The claims are in rigidity.stet and proved.stet.

Here a set of k nodes is *rigid* if it holds 2k − 3 accepted bars, as counting.stet spells out. Redundant bars don't count. A distance is *fixed* if a rigid set has both its ends.
- No set of k nodes, for k of two or more, holds over 2k − 3 accepted bars.
- A bar is called redundant exactly when its distance is already fixed. Its overbraced set is the smallest rigid set that has both its ends.
- That set never changes. `overbraced_set` gives it after any later calls, and after `Framework.of` it gives the set that `add_bar` would have returned at that bar's turn.
- `Framework.of` takes the bars in the order given. Each is accepted unless those accepted before it already fix its length, and `accepted()` and `redundant()` keep that order.
- A bar is refused exactly when it names a missing node or the same node twice, and then nothing changes. The error and its node are as described above, for `add_bar`, `overbraced_set`, `Framework.of` and `suggested_bars_from`.
- Every bar, set, cluster, hinge and fold that's returned names only nodes of the framework.
- `clusters()` lists each largest rigid set and each node without bars, once each, and nothing else. `hinges()` lists just the nodes that are in two or more of them, each with its clusters.
- Two frameworks with the same nodes and bars have the same freedom and the same list of clusters, whatever the bars' order, direction or repeats.
- For n nodes, two or more, the freedom is 2n − 3 less the accepted bars. It's never negative, and `is_rigid()` is true exactly when all the nodes are one rigid set, or there are fewer than two.
- Adding the bars from `suggested_bars()`, in any order, lowers the freedom by one each time and ends at 0.
- In a connected framework, the ends of each of those bars have a neighbor in common.
- `suggested_bars_from` takes each candidate, in order and as given, unless the bars and the candidates taken before it already fix its distance. If some freedom is left, pairs that you didn't list follow. Each suggestion removes one freedom, and together they make the framework rigid.
- It goes no further down the list than it has to. If the first k candidates can remove m freedoms, then the first m suggestions all come from those k.
- `essential_bars()` lists just the bars whose loss alone would raise the freedom, in the order added.
- Every call ends, and none panics. That doesn't cover running out of memory, or say how long a call takes.

Here *locked* means that a set passes the test under "Locked shapes and located sensors", which uniqueness.stet spells out:
- `locking()` is `:locked` exactly when all the nodes are a locked set. Otherwise it gives the first reason that applies, with the lowest pair that folds, or the first accepted bar that snaps.
- `locked_sets()` lists each largest locked set of four or more nodes, once each and in order, and nothing else. No two of them share three nodes, and each lies within just one cluster.
- With three anchors or more, the located nodes are the largest locked set that has them all, when every two anchors count as joined. With fewer, they're just the anchors. The call fails exactly when an anchor is missing, and names the first.
- Locked sets and located nodes are the same whatever the bars' order, direction or repeats, and the anchors' order or repeats.
- More bars or anchors never drop a node from those located.

Asking a question changes no later answer. The compiler ensures that for every question but `overbraced_set`, since they only read the framework. `overbraced_set` is proved to keep the nodes and bars as they were, but that it changes no suggestion is only tested.

`stet add` still reports 11 loops that may not terminate, since it counts them without the claims that rule them out. To have your own build prove that its calls end and never panic, write `claim never panics` and `claim terminates` in the function that calls the package, as slow/prove-as-user.sh does. The lines `must not panic` and `must terminate` in your program are refused for these calls. `must only panic explicitly` allows the calls, but can't use the package's claims, so under it a lookup such as `points[bar.a]` needs its own test, or `points.get(bar.a) else panic("…")`.

## What's only tested
- That counting bars agrees with geometry. That's Laman's theorem, which isn't proved here. The tests compare verdicts, freedom, clusters, overbraced sets and suggestions with the rank of the rigidity matrix at random points, for 24 nodes. They also compare with a model that tries every set, on every graph of five nodes and on random ones of up to nine.
- That the test for being locked agrees with geometry. That's the theorem of Jackson and Jordán, which isn't proved here either. The tests compare with the rank of a random stress matrix at random points: `locking()` on every graph of four to six nodes and on random ones of 24, and locked sets and located nodes on random ones of ten.
- That no redundant bar that snaps comes before the accepted one that `locking()` names. The tests compare all its answers, and locked sets and located nodes, with a model that takes away each distance and each two nodes, on every graph of six nodes and on random ones of 10 to 14.
- Which of the possible bars are suggested without a list, or after the candidates run out. That `overbraced_set` and redundant bars change no suggestion is tested on random frameworks of 20 nodes.
- How long a call takes. The tests limit the work of `Framework.of` on dense frameworks of 400 and 1,000 nodes, that of `essential_bars()` on two frameworks of about 1,000, and that of `suggested_bars_from` on 2,000 sensors with 10,000 candidates. They limit that of `locked_sets()` on repeating corridors of 1,000 sensors, drawn at random, and the work that repeats add to building and to the questions, on five shapes.
- The wording of the errors.

## Speed
Memory is linear. A bar can take a search of the whole framework, so at worst the time to build one grows with nodes times bars. `Framework.of` skips the search for a repeat, or for a bar inside a rigid set that it has already found, and takes every distance among 2,000 nodes, in random order, in 0.05 s. `add_bar` has to search out each redundant bar's set, so give a long list to `Framework.of`, and ask for just the sets that you need.

These are the times that test/large.stet printed for square meshes. Its argument is the length of a side.

| Mesh | Nodes | Bars | Built row by row | Built in random order |
|-|-:|-:|-:|-:|
| Triangles | 10,000 | 30,000 | 0.1 s | 0.1 s |
| Twelve neighbors each | 10,000 | 59,000 | 0.3 s | 0.2 s |
| Twelve neighbors each | 40,000 | 238,000 | 4.3 s | 2.3 s |

Clusters and suggestions then took a few milliseconds. But the time for the clusters of a floppy framework can grow with the square of its nodes, and so can the time to build it, even with no redundant bar. A long strip of triangles with loose bars hung on it in random order took 2.3 s to build at 40,000 nodes, and 2.6 s for its clusters. Clusters and suggestions are worked out afresh on each call, and `hinges()` works out the clusters too.

These are the times that test/fields.stet printed for sensors that are scattered at random, with a distance for each of the nearest pairs. Its argument is the number of sensors. Such a field nearly always flexes, which takes no time to say, so `locking()` was timed after adding the suggested bars.

| Field | Sensors | Distances | `essential_bars` | `locking` | `locked_sets` | Located by 3 anchors | By 200 anchors |
|-|-:|-:|-:|-:|-:|-:|-:|
| Square | 2,000 | 10,000 | 7 ms | 1 ms | 77 ms | 73 ms | 15 ms |
| Square | 2,000 | 6,000 | 2 ms | 1 ms | 18 ms | 19 ms | 16 ms |
| Corridor | 2,000 | 10,000 | 1 ms | 2 ms | 11 ms | 11 ms | 19 ms |
| Square | 10,000 | 50,000 | 100 ms | 3 ms | 1.7 s | 1.5 s | 255 ms |
| Square | 10,000 | 30,000 | 18 ms | 7 ms | 131 ms | 135 ms | 177 ms |
| Corridor | 10,000 | 50,000 | 7 ms | 105 ms | 77 ms | 78 ms | 122 ms |

Each question is worked out afresh. For locked sets and located nodes, the game is played again each time that a piece comes away. Some shapes lose one small piece after another, as a corridor whose layout repeats can, and then it's played on just the nodes near the last loss. Their time grows about with the square of the nodes: with its bars shuffled, a "zipper" that's built to come apart like that took 0.2 s at 2,000 nodes and 4 s at 10,000, and the corridor below took a minute at 40,000. If each loss could only be seen from the whole framework, the time would grow with the cube, but no such shape is known.

In a list, a repeat adds only a small, fixed amount of work to building and to each question. So does giving `add_bar` a copy of an accepted bar. **A copy of a redundant bar costs `add_bar` a search, as the first did,** since it returns the overbraced set. These are the times that test/repeats.stet printed. Its argument is the number of nodes. The corridor has eight sensors to a bay, numbered at random, and its bars and the strip's are shuffled.

| Shape | Nodes | Bars | `Framework.of` | `essential_bars` | `locking` | `locked_sets` | `located_nodes` |
|-|-:|-:|-:|-:|-:|-:|-:|
| Repeating corridor | 2,000 | 4,994 | 5 ms | 6 ms | 0 ms | 162 ms | 160 ms |
| The same, from both ends | 2,000 | 9,988 | 4 ms | 7 ms | 0 ms | 134 ms | 150 ms |
| Repeating corridor | 10,000 | 24,994 | 64 ms | 217 ms | 4 ms | 3.0 s | 3.3 s |
| The same, from both ends | 10,000 | 49,988 | 57 ms | 204 ms | 3 ms | 3.3 s | 3.3 s |
| Strip of triangles | 10,000 | 19,997 | 10 ms | 0 ms | 0.9 s | 9 ms | 9 ms |
| The same, ten times over | 10,000 | 199,970 | 10 ms | 5 ms | 0.8 s | 10 ms | 13 ms |
| Full table | 2,000 | 2 million | 52 ms | 85 ms | 135 ms | 231 ms | 188 ms |
| The same, from both ends | 2,000 | 4 million | 58 ms | 61 ms | 139 ms | 177 ms | 214 ms |

`suggested_bars_from` builds the framework again with the candidates, so it takes about as long as `Framework.of` would with both, however short the list is. test/fields.stet printed these times too. The strip of triangles has candidates that are made to be slow: new distances, from each half in turn.

| Field | Sensors | Distances | Candidates | Time | Candidates chosen | Other bars |
|-|-:|-:|-:|-:|-:|-:|
| Square | 2,000 | 4,000 | 10,000 | 15 ms | 412 | 2 |
| Corridor | 2,000 | 4,000 | 10,000 | 4 ms | 535 | 12 |
| Strip | 2,000 | 3,997 | 10,000 | 35 ms | 0 | 0 |
| Square | 10,000 | 20,000 | 50,000 | 187 ms | 1,988 | 2 |
| Corridor | 10,000 | 20,000 | 50,000 | 21 ms | 2,677 | 75 |
| Strip | 10,000 | 19,997 | 50,000 | 0.9 s | 0 | 0 |
