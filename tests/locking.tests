import rigidity { Bar, Framework }
import ./locking_model { model_locking }
import ./shapes {
  all_bars, bars_of, braced_square, doubled_square, framework_of, full_four, graphs_of, open_book,
  prism, random_bars,
}

test "a square folds at its diagonal until it has the other" {
  var framework = braced_square()
  expect framework.locking() == :folds(1, 3)
  _ = framework.add_bar(0, 2)
  expect framework.locking() == :locked
}

expect doubled_square().locking() == :folds(1, 3)

test "a prism snaps at its first bar, even if that's repeated, until it has a new distance" {
  var framework = prism()
  expect framework.locking() == :snaps(Bar { a: 1, b: 0 })
  _ = framework.add_bar(0, 1)
  expect framework.locking() == :snaps(Bar { a: 1, b: 0 })
  _ = framework.add_bar(0, 4)
  expect framework.locking() == :locked
}

test "a book folds at its spine, with or without a bar there" {
  var framework = open_book()
  expect framework.locking() == :folds(2, 3)
  _ = framework.add_bar(2, 3)
  expect framework.locking() == :folds(2, 3)
}

test "a node that's added to a locked set takes three bars to lock" {
  var framework = Framework.of(4, full_four(0))
  expect framework.add_node() == 4
  expect framework.freedom() == 2 and framework.locking() == :flexes
  expect framework.locked_sets() == [[0, 1, 2, 3]]

  expect framework.add_bar(4, 0) == :accepted and framework.add_bar(4, 1) == :accepted
  expect framework.locking() == :folds(0, 1)
  expect framework.essential_bars() == bars_of([(4, 0), (4, 1)])

  expect framework.add_bar(4, 2) == :redundant([0, 1, 2, 4])
  expect framework.locking() == :locked
}

test "two locked sets snap apart until there are four distances between them" {
  between = bars_of([(6, 2), (0, 4), (1, 5)])
  var framework = Framework.of(8, full_four(0) + full_four(4) + between)
  expect framework.essential_bars() == between
  expect framework.locking() == :snaps(Bar { a: 6, b: 2 })
  expect framework.locked_sets() == [[0, 1, 2, 3], [4, 5, 6, 7]]

  _ = framework.add_bar(2, 6)
  expect framework.essential_bars() == bars_of([(0, 4), (1, 5)])
  expect framework.locking() == :snaps(Bar { a: 6, b: 2 })

  _ = framework.add_bar(3, 7)
  expect framework.locking() == :locked
}

test "up to three nodes are locked when every two are joined" {
  node_count = each(0..=3)
  expect Framework.of(node_count, all_bars(node_count)).locking() == :locked
}

expect Framework.new(2).locking() == :flexes
expect framework_of(3, [(0, 1), (1, 2), (1, 0)]).locking() == :flexes
expect Framework.of(5, all_bars(4)).locking() == :flexes

test "the fold that's named has the lowest first node, and then the lowest second" {
  var framework = Framework.of(7, all_bars(4))
  for (a, b) in [(4, 2), (4, 1), (5, 3), (5, 0), (6, 2), (6, 0)] { _ = framework.add_bar(a, b) }
  expect framework.locking() == :folds(0, 2)
}

test "every graph of up to six nodes locks as the model does" {
  node_count = each(0..=6)
  for bars in graphs_of(node_count) {
    expect Framework.of(node_count, bars).locking() == model_locking(node_count, bars)
  }
}

type BarCount = Int where 0 <= it <= 60

test "larger rigid graphs lock as the model does" (count: BarCount, seed: u32) {
  var bars = random_bars(14, count, seed)
  bars.append(Framework.of(14, bars).suggested_bars())
  expect Framework.of(14, bars).locking() == model_locking(14, bars)
}
