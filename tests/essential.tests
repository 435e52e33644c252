import rigidity { Bar, Framework }
import ./shapes {
  all_bars, bars_of, braced_square, doubled_square, graphs_of, open_book, prism, random_bars,
}

test "a square needs all its bars until it has both diagonals" {
  var framework = braced_square()
  expect framework.essential_bars() == bars_of([(0, 1), (1, 2), (2, 3), (3, 0), (1, 3)])
  _ = framework.add_bar(0, 2)
  expect framework.essential_bars().is_empty()
}

test "no copy of a repeated bar is essential" {
  expect doubled_square().essential_bars().is_empty()

  var framework = prism()
  others = bars_of([(1, 2), (2, 0), (3, 4), (4, 5), (5, 3), (0, 3), (1, 4), (2, 5)])
  expect framework.essential_bars() == [Bar { a: 1, b: 0 }] + others
  _ = framework.add_bar(0, 1)
  expect framework.essential_bars() == others
}

test "two rigid parts that share two nodes back each other up" {
  var framework = open_book()
  expect framework.essential_bars().is_empty()
  _ = framework.add_bar(2, 3)
  expect framework.essential_bars().is_empty()
}

expect Framework.new().essential_bars().is_empty()
expect Framework.of(3, all_bars(3)).essential_bars() == all_bars(3)

test "in every graph of five nodes, the essential bars are those whose loss frees it" {
  for bars in graphs_of(5) { expect_loss_frees(5, bars) }
}

test "in larger graphs, the essential bars are those whose loss frees it" (count: u8, seed: u32) {
  expect_loss_frees(30, random_bars(30, count / 2, seed))
}

fn expect_loss_frees(node_count: Size, bars: [Bar]) {
  whole = Framework.of(node_count, bars)
  var essential = List<Bar>()
  for at, bar in bars {
    rest = Framework.of(node_count, bars[..at] + bars[at + 1..])
    if rest.freedom() > whole.freedom() { essential.push(bar) }
  }

  expect whole.essential_bars() == essential
}
