import rigidity { Bar, Framework }
import ./model { Model }
import ./shapes { bow_tie, framework_of, random_bars, square, utility_graph }

test "the overbraced set leaves out rigid parts that aren't responsible" {
  // Node 4 is held by two bars, but the square is overbraced without it.
  var framework = framework_of(5, [(0, 1), (1, 2), (2, 3), (3, 0), (0, 2), (4, 0), (4, 1)])
  expect framework.add_bar(3, 1) == :redundant([0, 1, 2, 3])
  expect framework.add_bar(3, 4) == :redundant([0, 1, 2, 3, 4])
}

test "a bar that's given again overbraces only its own ends" {
  var framework = utility_graph()
  expect framework.add_bar(4, 1) == :redundant([1, 4])
  expect framework.add_bar(0, 1) == :redundant([0, 1, 2, 3, 4, 5])
}

test "asking for an overbraced set adds no bar" {
  var framework = bow_tie()
  expect framework.overbraced_set(0, 4) is none
  expect framework.overbraced_set(0, 1) == [0, 1]
  expect framework.accepted() == bow_tie().accepted() and framework.redundant().is_empty()
  expect framework.add_bar(0, 4) == :accepted
}

test "an overbraced set needs two different nodes of the framework" {
  var framework = square()
  expect framework.overbraced_set(0, 4) fails :no_such_node(4)
  expect framework.overbraced_set(1, 1) fails :same_node(1)
}

type Pick = Int where -1 <= it <= 7
type Step = add_node | add_bar(Pick, Pick) | ask(Pick, Pick)

test "any run of calls agrees with the model" (start: Pick, steps: List<Step>) {
  var framework = Framework.new(max(start, 0)), model = Model { node_count: max(start, 0) }
  for step in steps {
    match step {
      :add_node => if model.node_count < 8 {
        expect framework.add_node() == model.node_count
        model.node_count += 1
      }
      :add_bar(a, b) => if fits(model, a, b) {
        add_to_both(edit framework, edit model, Bar { a, b })
      } else {
        expect framework.add_bar(a, b) fails _
      }
      :ask(a, b) => if fits(model, a, b) {
        expect framework.overbraced_set(a, b) == model.overbraced_set(Bar { a, b })
      } else {
        expect framework.overbraced_set(a, b) fails _
      }
    }

    expect framework.accepted() == model.accepted
  }
}

test "dense frameworks agree with the model, and later bars change no overbraced set" (seed: u32) {
  var framework = Framework.new(8), model = Model { node_count: 8 }, sets = List<List<Int>>()
  for bar in random_bars(8, 20, seed) {
    if model.overbraced_set(bar) is some(nodes) { sets.push(nodes) }
    add_to_both(edit framework, edit model, bar)
  }

  expect framework.redundant().size == sets.size
  for i, bar in copy framework.redundant() {
    expect framework.overbraced_set(bar.a, bar.b) == sets[i]
  }
}

test "each redundant bar of a long list has the set that it would have come with" (seed: u32) {
  bars = random_bars(100, 300, seed)
  var stepwise = Framework.new(100), whole = Framework.of(100, bars)
  for bar in bars {
    if stepwise.add_bar(bar.a, bar.b) is :redundant(nodes) {
      expect whole.overbraced_set(bar.a, bar.b) == nodes
      expect whole.overbraced_set(bar.b, bar.a) == nodes
    }
  }
}

fn fits(model: Model, a: Int, b: Int) -> Bool {
  a != b and 0 <= min(a, b) and max(a, b) < model.node_count
}

fn add_to_both(edit framework: Framework, edit model: Model, bar: Bar) {
  match framework.add_bar(bar.a, bar.b) {
    :accepted => expect model.add_bar(bar)
    :redundant(nodes) => expect not model.add_bar(bar) and model.overbraced_set(bar) == nodes
  }
}
