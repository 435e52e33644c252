import rigidity { Bar, Framework }
import ./model { Model }
import ./shapes { all_bars, bars_of, braced_square, framework_of, graphs_of, random_bars, square }

fn suggested(framework: Framework, candidates: [(Int, Int)]) -> List<(Int, Int)> {
  framework.suggested_bars_from(bars_of(candidates)).map(bar => (bar.a, bar.b))
}

test "a square takes the first diagonal that's listed, and asking changes nothing" {
  framework = square()
  expect suggested(framework, [(2, 0), (1, 3)]) == [(2, 0)]
  expect suggested(framework, [(1, 0), (3, 1), (0, 2)]) == [(3, 1)]
  expect framework.freedom() == 1 and framework.redundant().is_empty()
  expect framework.suggested_bars() == bars_of([(1, 3)])
}

test "a candidate that's listed again the other way round is passed over" {
  path = framework_of(4, [(0, 1), (1, 2), (2, 3)])
  expect suggested(path, [(3, 0), (0, 3), (0, 2), (1, 3)]) == [(3, 0), (0, 2)]
}

test "a candidate inside a cluster is passed over" {
  framework = framework_of(5, [(0, 1), (1, 2), (2, 3), (3, 0), (1, 3), (3, 4)])
  expect suggested(framework, [(0, 2), (4, 1), (4, 0)]) == [(4, 1)]
}

test "a candidate that the earlier ones fix is passed over" {
  triangles = framework_of(6, [(0, 1), (1, 2), (2, 0), (3, 4), (4, 5), (5, 3)])
  expect suggested(triangles, [(0, 3), (0, 4), (0, 5), (1, 4), (2, 5)]) == [(0, 3), (0, 4), (1, 4)]
}

test "candidates keep their order and their direction" {
  expect suggested(Framework.new(3), [(2, 1), (0, 2), (1, 0)]) == [(2, 1), (0, 2), (1, 0)]
}

test "a rigid framework needs no candidate" {
  expect suggested(braced_square(), [(0, 2)]).is_empty()
  expect suggested(Framework.new(each(0, 1)), []).is_empty()
}

test "the first bad candidate fails the call, even if it isn't needed" {
  expect suggested(square(), [(0, 2), (1, 7), (3, 3)]) fails :no_such_node(7)
  expect suggested(square(), [(0, 2), (3, 3), (1, 7)]) fails :same_node(3)
  expect suggested(braced_square(), [(-1, 4)]) fails :no_such_node(-1)
  expect suggested(Framework.new(0), [(0, 0)]) fails :no_such_node(0)
}

test "when the candidates run out, other bars follow them to make the framework rigid" {
  path = framework_of(4, [(0, 1), (1, 2), (2, 3)])
  expect suggested(path, [(3, 0), (1, 0)]) == [(3, 0), (1, 3)]
  expect suggested(square(), [(1, 0)]) == [(1, 3)]
}

// This is the README's example.
test "a chain is braced by pairs that are in range, as far as they go" {
  chain = Framework.of(4, [Bar { a: 0, b: 1 }, Bar { a: 1, b: 2 }, Bar { a: 2, b: 3 }])
  in_range = [Bar { a: 3, b: 0 }, Bar { a: 0, b: 3 }, Bar { a: 0, b: 2 }, Bar { a: 1, b: 3 }]
  expect chain.suggested_bars_from(in_range) == [Bar { a: 3, b: 0 }, Bar { a: 0, b: 2 }]

  too_few = [Bar { a: 3, b: 0 }]
  suggested = chain.suggested_bars_from(too_few)
  expect suggested == [Bar { a: 3, b: 0 }, Bar { a: 1, b: 3 }]
  expect suggested.filter(bar => too_few.has(bar)) == [Bar { a: 3, b: 0 }]
}

test "an empty list gives the same suggestions as no list" (count: u8, seed: u32) {
  framework = Framework.of(80, random_bars(80, count, seed))
  expect framework.suggested_bars_from([]) == framework.suggested_bars()
}

test "the choice matches the model on every graph of five nodes" {
  for bars in graphs_of(5) { expect_matches_model(5, bars, all_bars(5).reversed()) }
}

test "the choice matches the model on random graphs" (bar_count: u8, count: u8, seed: u32) {
  expect_matches_model(
    8,
    random_bars(8, bar_count % 16, seed),
    random_bars(8, count % 24, seed + 1),
  )
}

fn expect_matches_model(node_count: Size, bars: [Bar], candidates: [Bar]) {
  var model = Model.of(node_count, bars), chosen = List<Bar>()
  for candidate in candidates {
    if model.add_bar(candidate) { chosen.push(candidate) }
  }

  suggestions = Framework.of(node_count, bars).suggested_bars_from(candidates)
  expect suggestions[..chosen.size] == chosen
  for bar in suggestions[chosen.size..] { expect model.add_bar(bar) }
  expect model.accepted.size == 2 * node_count - 3
}
