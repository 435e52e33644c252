// A sketch of a house with a flag on its roof. The wall has a brace too many, and the flag swings.
//
//       5---6
//       | /
//       4
//      / \
//     3---2
//     | X |
//     0---1

import rigidity { Framework }

const wall: List<(Int, Int)> = [(0, 1), (1, 2), (2, 3), (3, 0), (0, 2), (1, 3)]
const roof: List<(Int, Int)> = [(2, 4), (3, 4)]
const flag: List<(Int, Int)> = [(4, 5), (5, 6), (6, 4)]

fn main() {
  var sketch = Framework.new(7)
  for (a, b) in wall + roof + flag {
    if sketch.add_bar(a, b) is :redundant(nodes) {
      Console.print("bar {a}-{b} is redundant: it overbraces {nodes}")
    }
  }

  Console.print("freedom: {sketch.freedom()}")
  for index, nodes in sketch.clusters() { Console.print("cluster {index}: {nodes}") }
  for hinge in sketch.hinges() {
    Console.print("node {hinge.node} is a hinge between clusters {hinge.clusters}")
  }

  for bar in sketch.suggested_bars() {
    _ = sketch.add_bar(bar.a, bar.b)
    Console.print("adding bar {bar.a}-{bar.b} leaves freedom {sketch.freedom()}")
  }
}
