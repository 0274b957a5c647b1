import ./helpers { sketch, tree_of }

fn at_top(name: Str) -> Slot { Slot { folder: top, name } }

fn edited(take start: Tree, edits: [Edit]) -> Tree {
  for change in edits { start.apply(change) }
  start
}

test "a write shows through every hard link" {
  linked = edited(tree_of([("b", "old")]), [:bind(at_top("a"), 1), :write(1, 0, "n".bytes)])
  expect sketch(linked) == "a=nld b->a"
}

test "what's in a folder with no name is out of reach" {
  var state = tree_of([("a", "x")])
  folder = state.add(Node { mode: 0o755, body: :folder(Map()) })
  state.apply(:bind(Slot { folder, name: "b" }, 1))
  state.apply(:unbind(at_top("a")))
  expect sketch(state) == ""

  state.apply(:bind(at_top("d"), folder))
  expect sketch(state) == "d/ d/b=x"
}

test "a fingerprint doesn't depend on how the state came about" {
  direct = tree_of([("a", "x"), ("b", "y")])
  roundabout = edited(tree_of([("b", "yes"), ("gone", "z"), ("a", "x")]), [
    :resize(1, 1),
    :unbind(at_top("gone")),
    :write(3, 1, "unseen".bytes),
  ])

  expect direct.fingerprint() == roundabout.fingerprint()
}

test "a fingerprint tells names, bytes, sizes, holes and hard links apart" {
  start = tree_of([("a", "x"), ("b", "x")])
  states = [
    start,
    tree_of([("a", "x"), ("c", "x")]),
    tree_of([("a", "x"), ("b", "y")]),
    tree_of([("a", "xx"), ("b", "")]),
    edited(start, [:bind(at_top("b"), 1)]),
    edited(start, [:resize(1, 9000)]),
    edited(start, [:resize(1, 9001)]),
    edited(start, [:resize(1, 9000), :write(1, 5000, [0])]),
  ]

  expect Set.of(states.map(state => state.fingerprint())).size == states.size
}
