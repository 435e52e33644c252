import random
import rigidity { Framework }
import ./locking_model { model_located }
import ./shapes {
  bars_of, braced_square, framework_of, full_four, graphs_of, open_book, patchwork, random_bars,
  rearranged,
}

test "a square's last corner is located by three distances, and not by two" {
  var framework = braced_square()
  expect framework.located_nodes([0, 1, 3]) == [0, 1, 3]
  expect framework.located_nodes([0, 1, 2]) == [0, 1, 2, 3]
  _ = framework.add_bar(0, 2)
  expect framework.located_nodes([0, 1, 3]) == [0, 1, 2, 3]
}

test "a book needs an anchor on each side of its spine" {
  var framework = open_book()
  _ = framework.add_bar(2, 3)
  expect framework.located_nodes([0, 1, 2]) == [0, 1, 2, 3]
  expect framework.located_nodes([0, 1, 4]) == [0, 1, 2, 3, 4, 5]
}

test "a locked set that's hinged to a located one needs two anchors of its own" {
  framework = Framework.of(7, full_four(0) + full_four(3))
  expect framework.freedom() == 1 and framework.hinges().map(hinge => hinge.node) == [3]
  expect framework.essential_bars().is_empty()
  expect framework.locked_sets() == [[0, 1, 2, 3], [3, 4, 5, 6]]
  expect framework.located_nodes([0, 1, 3]) == [0, 1, 2, 3]
  expect framework.located_nodes([0, 1, 4]) == [0, 1, 2, 3, 4]
  expect framework.located_nodes([0, 1, 4, 5]) == [0, 1, 2, 3, 4, 5, 6]
}

test "anchors may be repeated, too few or missing, and none of that changes the framework" {
  bars = bars_of([(3, 0), (3, 1), (3, 2), (4, 3), (4, 0)])
  framework = Framework.of(5, bars)
  expect framework.located_nodes([2, 0, 1, 0]) == [0, 1, 2, 3]
  expect framework.located_nodes([1, 0, 1]) == [0, 1]
  expect framework.located_nodes([]).is_empty()
  expect framework.located_nodes([0, 7, -1]) fails :no_such_node(7)
  expect framework.locking() == :flexes and framework.freedom() == 2
  expect framework.accepted() == bars and framework.redundant().is_empty()
}

test "even a single anchor has to be a node" {
  anchor = each(-1, 4, Int.min_value(), Int.max_value())
  expect braced_square().located_nodes([anchor]) fails :no_such_node(anchor)
}

test "two sensors locate each other, though neither has a bar to all three anchors" {
  framework = framework_of(5, [(3, 0), (3, 1), (4, 1), (4, 2), (3, 4)])
  expect framework.located_nodes([0, 1, 2]) == [0, 1, 2, 3, 4]
}

expect Framework.new(9).located_nodes([8, 1, 5, 3, 2]) == [1, 2, 3, 5, 8]

test "every graph of six nodes locates what the model does" {
  count = each(3..=5)
  anchors = [4, 1, 5, 0, 3][..count]
  for bars in graphs_of(6) {
    expect Framework.of(6, bars).located_nodes(anchors) == model_located(6, bars, anchors)
  }
}

test "larger graphs locate what the model does" (seed: u32) {
  bars = patchwork(11, seed)
  anchors = random_anchors(11, seed)
  expect Framework.of(11, bars).located_nodes(anchors) == model_located(11, bars, anchors)
}

test "the order and repeats of the bars and anchors change no located node" (seed: u32) {
  bars = patchwork(40, seed)
  anchors = random_anchors(40, seed)
  expect Framework.of(40, rearranged(bars, seed)).located_nodes(anchors.reversed() + anchors)
    == Framework.of(40, bars).located_nodes(anchors)
}

test "a further bar or anchor drops no located node" (seed: u32) {
  var framework = Framework.of(40, patchwork(40, seed))
  var anchors = List<Int>(), before = List<Int>()
  for at, bar in random_bars(40, 30, seed) {
    if at % 3 == 0 { anchors.push(bar.a) } else { _ = framework.add_bar(bar.a, bar.b) }
    located = framework.located_nodes(anchors)
    expect (before + anchors).all(node => located.has(node))
    before = located
  }
}

fn random_anchors(node_count: Size, seed: Int) -> List<Int> {
  var rng = random.stream(seed, 3)
  count = 2 + rng.below(7)
  List.filled_by(count, _ => rng.below(node_count))
}

test "a sensor has a mirror position until it has a third distance" {
  var field = Framework.new(6)
  for (a, b) in [(3, 0), (3, 1), (4, 1), (4, 2), (3, 4), (5, 3), (5, 4)] { _ = field.add_bar(a, b) }
  expect field.located_nodes([0, 1, 2]) == [0, 1, 2, 3, 4]

  _ = field.add_bar(5, 2)
  expect field.located_nodes([0, 1, 2]) == [0, 1, 2, 3, 4, 5]
}
