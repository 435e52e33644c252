import random
import rigidity { Bar, Framework, Hinge }
import ./model { Model }
import ./shapes { bow_tie, framework_of, graphs_of, random_bars, square, utility_graph }

test "a bow tie is two triangles and one hinge" {
  expect bow_tie().clusters() == [[0, 1, 2], [2, 3, 4]]
  expect bow_tie().hinges() == [Hinge { node: 2, clusters: [0, 1] }]
}

test "each side of a square is a cluster, and each corner a hinge" {
  expect square().clusters() == [[0, 1], [0, 3], [1, 2], [2, 3]]
  expect square().hinges().map(hinge => hinge.clusters) == [[0, 1], [0, 2], [2, 3], [1, 3]]
}

test "a rigid framework is one cluster" {
  expect utility_graph().clusters() == [[0, 1, 2, 3, 4, 5]]
  expect utility_graph().hinges().is_empty()
}

test "three triangles that are hinged in a ring are one cluster" {
  framework =
    framework_of(6, [(0, 1), (1, 2), (2, 0), (2, 3), (3, 4), (4, 2), (4, 5), (5, 0), (0, 4)])
  expect framework.clusters() == [[0, 1, 2, 3, 4, 5]]
}

test "a node without bars is a cluster of its own" {
  expect Framework.new().clusters().is_empty()
  expect framework_of(4, [(3, 1)]).clusters() == [[0], [1, 3], [2]]
}

test "a hinge can join many clusters" {
  expect framework_of(4, [(3, 0), (1, 3), (3, 2)]).hinges()
    == [Hinge { node: 3, clusters: [0, 1, 2] }]
}

test "every graph of five nodes has the model's clusters and hinges" {
  for bars in graphs_of(5) { expect_same_as_model(5, bars) }
}

type BarCount = Int where 0 <= it <= 20

test "larger graphs have the model's clusters and hinges" (count: BarCount, seed: u32) {
  expect_same_as_model(9, random_bars(9, count, seed))
}

fn expect_same_as_model(node_count: Size, bars: [Bar]) {
  framework = Framework.of(node_count, bars)
  model = Model.of(node_count, bars)
  expect framework.accepted() == model.accepted
  expect framework.clusters() == model.clusters()
  expect framework.hinges() == model.hinges()
}

test "the order and direction of the bars change no cluster, hinge or freedom" (seed: u32) {
  var rng = random.new(seed), bars = random_bars(60, 80 + rng.below(70), seed)
  first = Framework.of(60, bars)
  rng.shuffle(edit bars)
  second = Framework.of(60, bars.map(bar => if rng.chance(0.5) {
    bar
  } else {
    Bar { a: bar.b, b: bar.a }
  }))

  expect second.freedom() == first.freedom()
  expect second.clusters() == first.clusters()
  expect second.hinges() == first.hinges()
}
