import server/scenarios
import ./main { output, with_game }
import ./model

fn drawn(egg: Egg, depth: Depth) -> Text {
  var worths = Worths.new()
  draw(egg, depth, edit worths)
}

test "a whole tree, with the reason for its worth" {
  expect drawn(12, 2) == """
    (12) worth 2
    ├─ 2 x 6 hatches 3 and 7, leaving 0
    └─ 3 x 4 hatches 4 and 5, leaving 1
       └─ (4) worth 1
          └─ 2 x 2 hatches 3 and 3, leaving 0
    A crack leaves the worth of its two chicks, once equal tokens have cancelled.
    The cracks of 12 leave 0, 1.
    Counting from 0, the first number missing is 2, so that's its worth.
    """
}

test "a prime has no tree" {
  expect drawn(13, 2) == "13 is prime. It can't be cracked, so it's worth 0."
}

test "a tree that's cut short says how to see more" {
  expect drawn(12, 1).contains("(4) worth 1 ...\n")
  expect drawn(12, 1).ends_with("type tree 12 2.")
  expect not drawn(144, Int.max_value()).contains("...")
}

test "an egg isn't drawn twice" {
  expect drawn(15, 9).count("2 x 2 hatches") == 1
  expect drawn(15, 9).contains("(4) worth 1, as above")
}

test "nor is one that turns up again nearer the root" {
  expect drawn(18, 4).count("2 x 2 hatches") == 1
}

// The eggs and cracks that a tree shows, wherever they are in it.
fn facts(tree: Str) -> Set<Text> {
  var found = Set<Text>()
  for line in tree.lines() {
    if line.cut_text("─ ") is (_, some(fact)) {
      found.add(fact.trim_suffix(", as above").trim_suffix(" ..."))
    }
  }

  found
}

fn add_true_facts(egg: Int, depth: Int, edit found: Set<Text>) {
  for move in model.moves([egg]) {
    chicks = [move.small + 1, move.large + 1]
    found.add(
      "{move.small} x {move.large} hatches {chicks[0]} and {chicks[1]}, leaving {move.left()}"
    )
    for chick in chicks.filter(chick => model.has_factors(chick)) {
      found.add("({chick}) worth {model.worth(chick)}")
      if depth > 1 { add_true_facts(chick, depth - 1, edit found) }
    }
  }
}

test "a tree shows all that hatches down to its depth, and only the truth" {
  depth = each(1, 2, 3, 4)
  for egg in 4..=150 {
    if not model.has_factors(egg) { continue }
    tree = drawn(egg, depth)
    var expected = Set<Text>()
    add_true_facts(egg, depth, edit expected)
    expect facts(tree) == expected

    var left = model.moves([egg]).map(move => move.left()).sorted()
    left.dedup()
    expect tree.starts_with("({egg}) worth {model.worth(egg)}\n")
    expect tree.contains("The cracks of {egg} leave {left.map(value => "{value}").join(", ")}.")
    expect tree.contains("the first number missing is {model.worth(egg)},")
  }
}

test "a tree with nothing left to open shows each crack once" {
  depth = each(2, 3, 4, 5, 6, Int.max_value())
  for egg in 4..=300 {
    tree = drawn(egg, depth)
    if tree.contains("...") { continue }
    cracks = tree.lines().filter(line => line.contains(" hatches "))
    expect cracks.size == facts(cracks.join("\n")).size
  }
}

test "a tree is drawn to the depth that's asked for, and a bad tree line is explained"
    with scenarios {
  with_game(() => {
    lines: List<Str> = ["tree 13", "tree 15 3", "tree 9", "tree", "tree 24 0", "tree 1 2 3"]
    expect output(lines) == """
      13 is prime. It can't be cracked, so it's worth 0.
      (15) worth 0
      └─ 3 x 5 hatches 4 and 6, leaving 1
         ├─ (4) worth 1
         │  └─ 2 x 2 hatches 3 and 3, leaving 0
         └─ (6) worth 0
            └─ 2 x 3 hatches 3 and 4, leaving 1
               └─ (4) worth 1, as above
      A crack leaves the worth of its two chicks, once equal tokens have cancelled.
      The cracks of 15 leave 1.
      Counting from 0, the first number missing is 0, so that's its worth.
      (9) worth 1
      └─ 3 x 3 hatches 4 and 4, leaving 0
         └─ (4) worth 1
            └─ 2 x 2 hatches 3 and 3, leaving 0
      A crack leaves the worth of its two chicks, once equal tokens have cancelled.
      The cracks of 9 leave 0.
      Counting from 0, the first number missing is 1, so that's its worth.
      Name an egg, like tree 24. To see three generations, type tree 24 3.
      Name an egg, like tree 24. To see three generations, type tree 24 3.
      Name an egg, like tree 24. To see three generations, type tree 24 3.
      """
  })
}
