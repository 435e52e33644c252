# rigidity
This package tells you whether a set of known distances pins down a flat shape, as a sketching tool or a sensor positioning system needs to know. You give it a *framework*, which is some *nodes*, numbered from 0, with a *bar* between each two whose distance is known. It plays the pebble game, so it needs no lengths or coordinates.

It finds the parts that are rigid, the hinges between them, the bars that are redundant and the freedom that's left, and it suggests bars that would stiffen the whole. It also tells you which shapes are locked, so that they can't even fold over, and which sensors are located by *anchors*, the nodes whose positions you know.

## A first program
In an empty folder, make a program and add this package to it:

```sh
stet new . tool empty
stet add PATH/TO/THIS/FOLDER local/rigidity
```

Replace src/main.stet with this:

```stet
import local/rigidity { Framework }

fn main() {
  // Nodes 0 to 3 are a square with both its diagonals, and node 4 hangs from one corner.
  var framework = Framework.new(5)
  for (a, b) in [(0, 1), (1, 2), (2, 3), (3, 0), (0, 2), (1, 3), (3, 4)] {
    if framework.add_bar(a, b) is :redundant(nodes) {
      Console.print("bar {a}-{b} is redundant among {nodes}")
    }
  }

  Console.print("rigid: {framework.is_rigid()}, freedom: {framework.freedom()}")
  Console.print("clusters: {framework.clusters()}")
  for bar in framework.suggested_bars() {
    _ = framework.add_bar(bar.a, bar.b)
    Console.print("rigid with bar {bar.a}-{bar.b}: {framework.is_rigid()}")
  }

  Console.print("anchors 0, 1 and 2 locate {framework.located_nodes([0, 1, 2])}")
}
```

Then run it with `stet run`, which can take a minute the first time. It prints:

```text
bar 1-3 is redundant among [0, 1, 2, 3]
rigid: false, freedom: 1
clusters: [[0, 1, 2, 3], [3, 4]]
rigid with bar 0-4: true
anchors 0, 1 and 2 locate [0, 1, 2, 3]
```

The square needed only one diagonal, and node 4 could swing until it had a second bar. Node 4 still isn't located, since it could be on either side of the line through 0 and 3.

## Limits and warnings
- **The anchors mustn't all be in a line, or nearly so, as they would be along a wall. You have to check that yourself,** since the package has no coordinates. With bars 3-0, 3-1 and 3-2, anchors 0, 1 and 2 locate node 3. But if they're at (0, 0), (1, 0) and (2, 0), then (1, 1) and (1, −1) fit the same distances.
- **`suggested_bars_from` may suggest pairs that weren't among your candidates.** If the candidates aren't enough to make the framework rigid, other pairs come after them, and those may be out of range. To leave them out, write `suggested.filter(bar => candidates.has(bar))`.
- **A sensor that `located_nodes` leaves out may still be pinned down,** in a way that its rule doesn't see. For instance, a flap that can fold over still fixes the distance between the two nodes that it folds at, and that distance may be all that another sensor needed.
- **The answers are for points in general position.** A special placement, such as three points in a line, can flex when the package says that it's rigid.
- **Rigid doesn't mean unique.** Two triangles that share a side can't flex, but one can be flipped over that side. Ask `locking()` if that matters.
- **Bars can't be removed,** so build a new framework from those that are left.

## Calls
| Call | What it does |
|-|-|
| `Framework.new(node_count)` | Makes a framework without bars. |
| `Framework.of(node_count, bars)` | Makes one from a list of `Bar { a, b }`, added in order. |
| `add_node()`, `node_count()` | Adds a node and returns its number, or counts the nodes. |
| `add_bar(a, b)` | Returns `:accepted`, or `:redundant(nodes)` with the overbraced set responsible. |
| `accepted()`, `redundant()` | List the bars of each kind, in the order that they were added. |
| `overbraced_set(a, b)` | Returns the smallest set that a bar overbraces or would overbrace, or none if that distance is still free. It adds no bar, and changes no later answer. For a redundant bar it always gives the same set, so you can ask after `Framework.of`. |
| `freedom()`, `is_rigid()` | Counts the independent ways to flex, not counting sliding or turning the whole. A rigid framework has 0. |
| `clusters()` | Returns the largest sets of nodes that hold their shape. A node without bars is a cluster of one. |
| `hinges()` | Returns each node that clusters share, as `Hinge { node, clusters }`, with their positions in `clusters()`. |
| `suggested_bars()` | Returns one new bar for each freedom. In a connected framework, each joins two nodes that have a neighbor in common. |
| `suggested_bars_from(candidates)` | Returns one new bar for each freedom, drawn from your list of pairs for as long as that has any that help. |
| `essential_bars()` | Returns each bar whose loss alone would raise the freedom, as given and in the order added. No copy of a repeated bar is essential. |
| `locking()` | Returns `:locked`, or else the first reason why not: `:flexes`, `:folds(a, b)` or `:snaps(bar)`. |
| `locked_sets()` | Returns each locked set of four or more nodes that lies in no larger one. |
| `located_nodes(anchors)` | Returns the nodes whose positions follow from those of the anchors. |

Sets of nodes, clusters, hinges and locked sets come in ascending order. A bar that's given again is redundant. Which bars are redundant, and which are suggested, depends on the order that the bars came in: of a square's two diagonals, it's the later one that's spare.

A call that names a missing node, or the same node twice, fails with a `BarError` and changes nothing. That's `:no_such_node` with the first end that's missing, or else `:same_node`, and a call that takes a list of bars fails with the error of the first bad one, even if it wouldn't have been needed. A node count is a `Size`, so a negative one panics in your own code, and one from outside needs `Size.of` first.

### Suggesting distances that can be measured
`suggested_bars()` doesn't know which sensors are in range of each other. If you do, give `suggested_bars_from` the pairs that could be measured, best first. It takes each one unless the framework's bars and the candidates taken before it already fix its distance, and returns them in the list's order, with their ends as given. The ends needn't have a neighbor in common. Asking adds no bar.

If the candidates leave some freedom, they're followed by what `suggested_bars()` would give once the chosen ones were added. For a chain with bars 0-1, 1-2 and 2-3, the candidates 3-0, 0-3, 0-2 and 1-3 give 3-0 and 0-2. The candidate 3-0 alone gives 3-0 and then 1-3, which you didn't list.

### Locked shapes and located sensors
A set of nodes is *locked* if the distances among them allow one shape only, apart from sliding, turning or mirroring the whole. Its distances are the bars with both ends in it, accepted or redundant, and a repeated bar is one distance. Up to three nodes are locked when every two are joined. Four or more are locked unless one of these applies, and `locking()` gives the first that does for the whole framework:
- `:flexes`: it isn't rigid.
- `:folds(a, b)`: the loss of two nodes would disconnect it. They're in ascending order, and are the pair with the lowest first node, and then the lowest second.
- `:snaps(bar)`: it wouldn't be rigid without one distance. That's the earliest such bar, as it was given.

Give `located_nodes` the anchors in any order. Repeats are ignored, and the call fails with `:no_such_node` for the first that isn't a node. For this question alone, every two anchors count as joined. With three or more, the answer is the largest locked set that has them all, and with fewer it's just the anchors.

## What's proved
These rules hold for frameworks of any size. They're about which nodes are joined, and that they agree with geometry is only tested. The claims are in rigidity.stet and proved.stet.

Here a set of k nodes is *rigid* if it holds 2k − 3 accepted bars, as counting.stet spells out. Redundant bars don't count. A distance is *fixed* if a rigid set has both its ends.
- No set of k nodes, for k of two or more, holds over 2k − 3 accepted bars.
- A bar is called redundant exactly when its distance is already fixed. Its overbraced set is the smallest rigid set that has both its ends.
- That set never changes. `overbraced_set` gives it after any later calls, and after `Framework.of` it gives the set that `add_bar` would have returned at that bar's turn.
- `Framework.of` takes the bars in the order given. Each is accepted unless those accepted before it already fix its length, and `accepted()` and `redundant()` keep that order.
- A bar is refused exactly when it names a missing node or the same node twice, and then nothing changes. The error and its node are as described above, for `add_bar`, `overbraced_set`, `Framework.of` and `suggested_bars_from`.
- Every bar, set, cluster, hinge and fold that's returned names only nodes of the framework.
- `clusters()` lists each largest rigid set and each node without bars, once each, and nothing else. `hinges()` lists just the nodes that are in two or more of them, each with its clusters.
- Two frameworks with the same nodes and bars have the same freedom and the same list of clusters, whatever the bars' order, direction or repeats.
- For n nodes, two or more, the freedom is 2n − 3 less the accepted bars. It's never negative, and `is_rigid()` is true exactly when all the nodes are one rigid set, or there are fewer than two.
- Adding the bars from `suggested_bars()`, in any order, lowers the freedom by one each time and ends at 0.
- In a connected framework, the ends of each of those bars have a neighbor in common.
- `suggested_bars_from` takes each candidate, in order and as given, unless the bars and the candidates taken before it already fix its distance. If some freedom is left, pairs that you didn't list follow. Each suggestion removes one freedom, and together they make the framework rigid.
- It goes no further down the list than it has to. If the first k candidates can remove m freedoms, then the first m suggestions all come from those k.
- `essential_bars()` lists just the bars whose loss alone would raise the freedom, in the order added.
- Every call ends, and none panics. That doesn't cover running out of memory, or say how long a call takes.

Here *locked* means that a set passes the test under "Locked shapes and located sensors", which uniqueness.stet spells out:
- `locking()` is `:locked` exactly when all the nodes are a locked set. Otherwise it gives the first reason that applies, with the lowest pair that folds, or the first accepted bar that snaps.
- `locked_sets()` lists each largest locked set of four or more nodes, once each and in order, and nothing else. No two of them share three nodes, and each lies within just one cluster.
- With three anchors or more, the located nodes are the largest locked set that has them all, when every two anchors count as joined. With fewer, they're just the anchors. The call fails exactly when an anchor is missing, and names the first.
- Locked sets and located nodes are the same whatever the bars' order, direction or repeats, and the anchors' order or repeats.
- More bars or anchors never drop a node from those located.

Asking a question changes no later answer. The compiler ensures that for every question but `overbraced_set`, since they only read the framework. `overbraced_set` is proved to keep the nodes and bars as they were, but that it changes no suggestion is only tested.

## What's only tested
- Counting bars agrees with geometry by Laman's theorem, which isn't proved here. The tests compare verdicts, freedom, clusters, overbraced sets and suggestions with the rank of the rigidity matrix at random points, for 24 nodes. They also compare with a model that tries every set, on every graph of five nodes and on random ones of up to nine.
- The test for being locked agrees with geometry by the theorem of Jackson and Jordán, which isn't proved here either. The tests compare with the rank of a random stress matrix at random points: `locking()` on every graph of four to six nodes and on random ones of 24, and locked sets and located nodes on random ones of ten.
- It's only tested that no redundant bar that snaps comes before the accepted one that `locking()` names. The tests compare all its answers, and locked sets and located nodes, with a model that takes away each distance and each two nodes, on every graph of six nodes and on random ones of 10 to 14.
- No claim says which of the possible bars are suggested without a list, or after the candidates run out. That `overbraced_set` and redundant bars change no suggestion is tested on random frameworks of 20 nodes.
- No claim says how long a call takes. The tests limit the work of `Framework.of` on dense frameworks of 400 and 1,000 nodes, that of `essential_bars()` on two frameworks of about 1,000, and that of `suggested_bars_from` on 2,000 sensors with 10,000 candidates. They limit that of `locked_sets()` on repeating corridors of 1,000 sensors, drawn at random, and the work that repeats add to building and to the questions, on five shapes.
- The wording of the errors is only tested.

## Proving your own program
`stet add` still reports 11 loops that may not terminate, since it counts them without the claims that rule them out. To have your own build prove that its calls end and never panic, write `claim never panics` and `claim terminates` in the function that calls the package, as slow/prove-as-user.sh does. The lines `must not panic` and `must terminate` in your program are refused for these calls. `must only panic explicitly` allows the calls, but can't use the package's claims, so under it a lookup such as `points[bar.a]` needs its own test, or `points.get(bar.a) else panic("…")`.

## Speed
Memory is linear. On the shapes below, the time grows about with the square of the nodes at worst. Each question is worked out afresh, and `hinges()` works out the clusters too, so keep an answer that you need again.

| Framework | Call | 2,000 nodes | 10,000 nodes |
|-|-|-:|-:|
| A mesh with twelve neighbors to a node | `Framework.of` | 0.02 s | 0.4 s |
| Scattered sensors with five distances each | `locked_sets` or `located_nodes` | 0.1 s | 2 s |
| A corridor whose layout repeats | `locked_sets` or `located_nodes` | 0.2 s | 4 s |
| A strip of triangles | `locking` | 0.03 s | 1 s |
| Scattered sensors with two distances and five candidates each | `suggested_bars_from` | 0.02 s | 0.2 s |
| A strip with five candidates to a node, picked to be slow | `suggested_bars_from` | 0.05 s | 1 s |

With every distance among 2,000 nodes, building and each question take 0.3 s at most. At 40,000 nodes, the mesh takes 5 s to build, and the corridor's locked sets take a minute. Clusters and suggestions usually take milliseconds, but the clusters of a floppy framework of that size can take 3 s.

- **Give a long list of bars to `Framework.of`,** and ask for just the overbraced sets that you need. It skips many searches that `add_bar` has to make in order to return each set.
- A repeat in a list adds only a small, fixed amount of work to building and to each question. So does giving `add_bar` a copy of an accepted bar. **A copy of a redundant bar costs `add_bar` a search, as the first did.**
- A bar can take a search of the whole framework, so at worst the time to build one grows with nodes times bars. The time for locked sets and located nodes could grow with the cube of the nodes, but no such shape is known.

## Working on the package
| Where | What's there |
|-|-|
| rigidity.stet | This has every call that users make. The modules beside it do the work, and each opens by saying what it's for. |
| counting.stet, uniqueness.stet | These define the terms that the claims use. Keep them apart from the code that they check. |
| proofs/ | A file that's named after a module has that module's lemmas. The others have general facts, by subject. |
| tests/ | These are the tests and their slow models, which `stet test` runs. |
| test/ | These are whole programs that check and time large frameworks. `stet test --scripts` runs them too. |
| support/ | This has the helpers that test/ and tests/ share. |
| demo/ | This is a second example, with hinges, which `stet run demo/main.stet` runs. |
| slow/ | These are run by hand. readme.sh runs the first program above. prove-as-user.sh proves a caller's program, so run it after you change a claim or a proof. |

The times above are rounded from what test/large.stet, test/fields.stet and test/repeats.stet print. To take your own, build one first, as in `stet build test/fields.stet -o tmp/fields`. Each opens by saying what its argument is. NOTES.md has the rules that a change has to keep, and .ci/run has the checks that it has to pass.
