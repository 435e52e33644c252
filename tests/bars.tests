import rigidity { Bar, BarError, Framework }
import ./shapes { bars_of, bow_tie, framework_of, random_bars, square, utility_graph }

test "a square flexes until it has a diagonal, and a second diagonal is redundant" {
  var framework = square()
  expect framework.freedom() == 1 and not framework.is_rigid()
  expect framework.add_bar(0, 2) is :accepted
  expect framework.is_rigid()
  expect framework.add_bar(1, 3) == :redundant([0, 1, 2, 3])
  expect framework.freedom() == 0
  expect framework.accepted() == bars_of([(0, 1), (1, 2), (2, 3), (3, 0), (0, 2)])
  expect framework.redundant() == [Bar { a: 1, b: 3 }]
}

test "triangles aren't enough to be rigid, and aren't needed" {
  expect bow_tie().freedom() == 1
  expect utility_graph().is_rigid()
}

test "2n - 3 bars aren't enough if one of them is wasted" {
  framework = framework_of(5, [(0, 1), (1, 2), (2, 3), (3, 0), (0, 2), (1, 3), (3, 4)])
  expect framework.freedom() == 1
}

test "no nodes or one node is rigid, and each further node adds freedom" {
  var framework = Framework.new()
  expect framework.is_rigid()
  expect framework.add_node() == 0 and framework.is_rigid()
  expect framework.add_node() == 1 and framework.freedom() == 1
  expect framework.add_node() == 2 and framework.freedom() == 3
  expect framework.add_bar(2, 0) is :accepted
  expect framework.node_count() == 3 and framework.freedom() == 2
}

test "a bar that's given again is redundant, whichever way round" {
  framework = framework_of(3, [(0, 1), (0, 1), (1, 0)])
  expect framework.redundant() == bars_of([(0, 1), (1, 0)])
}

test "of a square's two diagonals in a list, the later one is redundant" {
  (first, second) = each(((0, 2), (1, 3)), ((1, 3), (0, 2)))
  framework = framework_of(4, [(3, 0), first, (1, 2), (0, 1), (2, 3), second])
  expect framework.accepted() == bars_of([(3, 0), first, (1, 2), (0, 1), (2, 3)])
  expect framework.redundant() == bars_of([second])
}

test "a list of bars is taken as if they were added one by one" (count: u8, seed: u32) {
  bars = random_bars(30, count, seed)
  var stepwise = Framework.new(30)
  for bar in bars { _ = stepwise.add_bar(bar.a, bar.b) }
  whole = Framework.of(30, bars)
  expect whole.accepted() == stepwise.accepted() and whole.redundant() == stepwise.redundant()
  expect whole.suggested_bars() == stepwise.suggested_bars()
}

test "a bar needs two different nodes of the framework" {
  var framework = square()
  expect framework.add_bar(0, 4) fails :no_such_node(4)
  expect framework.add_bar(-1, 2) fails :no_such_node(-1)
  expect framework.add_bar(2, 2) fails :same_node(2)
  expect framework.accepted() == square().accepted() and framework.redundant().is_empty()
  expect framework_of(2, [(0, 1), (1, 2)]) fails :no_such_node(2)
}

test "every call names the first missing end, even of a bar from a node to itself" {
  (a, b, missing) = each(
    (4, 5, 4),
    (5, 4, 5),
    (-1, 4, -1),
    (4, -1, 4),
    (4, 4, 4),
    (-1, -1, -1),
    (3, Int.max_value(), Int.max_value()),
    (Int.min_value(), 3, Int.min_value()),
  )
  var framework = square()
  expect framework.add_bar(a, b) fails :no_such_node(missing)
  expect framework.overbraced_set(a, b) fails :no_such_node(missing)
  expect framework_of(4, [(a, b)]) fails :no_such_node(missing)
}

test "a list with two bad bars fails with the first one's error" {
  expect framework_of(3, [(0, 1), (2, 2), (0, 3)]) fails :same_node(2)
  expect framework_of(3, [(0, 1), (0, 3), (2, 2)]) fails :no_such_node(3)
  expect framework_of(3, [(0, 4), (0, 1), (3, 0)]) fails :no_such_node(4)
  expect framework_of(0, [(0, 0), (1, 1)]) fails :no_such_node(0)
}

expect "{BarError.no_such_node(4)}" == "the framework has no node 4"
expect "{BarError.same_node(2)}" == "a bar can't join node 2 to itself"
