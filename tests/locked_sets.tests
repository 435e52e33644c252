import rigidity { Framework }
import ./locking_model { model_locked_sets }
import ./shapes {
  all_bars, bars_of, braced_square, doubled_square, graphs_of, open_book, patchwork, prism,
  rearranged,
}

test "a square is a locked set once it has both diagonals" {
  var framework = braced_square()
  expect framework.locked_sets().is_empty()
  _ = framework.add_bar(0, 2)
  expect framework.locked_sets() == [[0, 1, 2, 3]]
}

expect doubled_square().locked_sets().is_empty()
expect prism().locked_sets().is_empty()
expect Framework.of(5, all_bars(4)).locked_sets() == [[0, 1, 2, 3]]

test "a set of under four nodes isn't listed" {
  node_count = each(0..=3)
  expect Framework.of(node_count, all_bars(node_count)).locked_sets().is_empty()
}

test "a book's two halves are only locked with a bar along its spine, which they share" {
  var framework = open_book()
  expect framework.locked_sets().is_empty()
  _ = framework.add_bar(2, 3)
  expect framework.locked_sets() == [[0, 1, 2, 3], [2, 3, 4, 5]]
}

test "a set isn't locked by a flap that folds away from it" {
  flap = bars_of([(6, 0), (6, 4), (7, 0), (7, 4), (6, 7)])
  framework = Framework.of(8, prism().accepted() + flap)
  expect framework.essential_bars().is_empty() and framework.locked_sets().is_empty()
}

test "every graph of up to six nodes has the model's locked sets" {
  node_count = each(0..=6)
  for bars in graphs_of(node_count) {
    expect Framework.of(node_count, bars).locked_sets() == model_locked_sets(node_count, bars)
  }
}

test "larger graphs have the model's locked sets" (seed: u32) {
  bars = patchwork(10, seed)
  expect Framework.of(10, bars).locked_sets() == model_locked_sets(10, bars)
}

test "the bars' order, direction and repeats change no locked set" (seed: u32) {
  bars = patchwork(60, seed)
  expect Framework.of(60, rearranged(bars, seed)).locked_sets()
    == Framework.of(60, bars).locked_sets()
}

test "each locked set lies within one cluster" (seed: u32) {
  framework = Framework.of(60, patchwork(60, seed))
  clusters = framework.clusters()
  for nodes in framework.locked_sets() {
    expect clusters.count(cluster => nodes.all(node => cluster.has(node))) == 1
  }
}
