fn drawn(egg: Egg, depth: Depth) -> Text {
  var worths = Worths.new()
  draw(egg, depth, edit worths)
}

test "a whole tree, with the reason for its worth" {
  expect drawn(12, 2) == """
    (12) worth 2
    ├─ 2 x 6 hatches 3 and 7, leaving 0
    └─ 3 x 4 hatches 4 and 5, leaving 1
       └─ (4) worth 1
          └─ 2 x 2 hatches 3 and 3, leaving 0
    A crack leaves the worth of its two chicks, once equal tokens have cancelled.
    The cracks of 12 leave 0, 1.
    Counting from 0, the first number missing is 2, so that's its worth.
    """
}

test "a prime has no tree" {
  expect drawn(13, 2) == "13 is prime. It can't be cracked, so it's worth 0."
}

test "a tree that's cut short says how to see more" {
  expect drawn(12, 1).contains("(4) worth 1 ...\n")
  expect drawn(12, 1).ends_with("type tree 12 2.")
  expect not drawn(144, Int.max_value()).contains("...")
}

test "an egg isn't drawn twice" {
  expect drawn(15, 9).count("2 x 2 hatches") == 1
  expect drawn(15, 9).contains("(4) worth 1, as above")
}
