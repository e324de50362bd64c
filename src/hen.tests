import ./model

type SmallEgg = Int where 2 <= it <= 40

// The small factors that the Hen picks, over many seeds.
fn choices(nest: [Egg], strength: Strength) -> List<Int> {
  var worths = Worths.new(), picked = Set<Int>()
  for seed in 0..50 {
    var rng = random.new(seed)
    if choose(nest, strength, edit worths, edit rng) is some(crack) { picked.add(crack.small) }
  }

  picked.keys().sorted()
}

test "a weaker Hen overlooks wins that a stronger one sees" {
  expect choices([12, 20, 23], :sleepy) == [2, 3, 4]
  expect choices([12, 20, 23], :clever) == [3]
  expect choices([30], :clever) == [3, 5]
  expect choices([30], :perfect) == [5]
}

test "each Hen picks among just the cracks that she should, on both sides of 20" {
  var worths = Worths.new(), rng = random.new(1), seen = Map<List<Int>, Bool>()
  strength = each(Strength.all)
  for egg in 2..=40 {
    var picked = Set<model.Move>()
    for _ in 0..100 {
      crack = choose([12, egg], strength, edit worths, edit rng) else panic("12 can be cracked")
      picked.add(model.Move { small: crack.small, large: crack.large })
    }

    expect picked == Set.of(model.hen_moves(strength.name, [12, egg], edit seen))
  }
}

test "each Hen picks among just the cracks that she should, for every egg up to 13 x 13" {
  var worths = Worths.new(), rng = random.new(1), seen = Map<List<Int>, Bool>()
  strength = each(Strength.all)
  other = each(2, 4, 26)  // It has no crack, only a table crack, or only another kind.
  for egg in 2..=169 {
    var picked = Set<model.Move>()
    for _ in 0..100 {
      if choose([other, egg], strength, edit worths, edit rng) is some(crack) {
        picked.add(model.Move { small: crack.small, large: crack.large })
      }
    }

    expect picked == Set.of(model.hen_moves(strength.name, [other, egg], edit seen))
  }
}

test "the perfect Hen leaves the tables only to keep a win" {
  expect choices([60], :perfect) == [5, 6]   // 2 x 30 and 3 x 20 win too.
  expect choices([42], :perfect) == [2]      // 6 x 7 loses.
  expect choices([42, 42], :perfect) == [6]  // There's no win to keep.
  expect choices([42], each(Strength.sleepy, Strength.clever)) == [6]
}

test "an egg with no table crack still keeps the clever Hen from looking ahead" {
  expect choices([12, 26], :perfect) == [3]
  expect choices([12, 26], :clever) == [2, 3]
}

test "the Hen plays on when she's losing, until only primes are left" {
  strength = each(Strength.all)
  expect choices([18], strength) == [2, 3]
  expect choices([5, 7], strength).is_empty()
}

test "a perfect Hen wins every game that a full search says she can" (
  first: [SmallEgg; 3],
  seed: u32,
) {
  var worths = Worths.new(), rng = random.new(seed), nest: List<Egg> = first.map(egg => egg)
  var cracks = 0
  while choose(nest, if cracks % 2 == 0 { :perfect } else { :sleepy }, edit worths, edit rng)
      is some(crack) {
    nest = eggs.hatch(nest, crack)
    cracks += 1
  }

  if model.is_win(first.map(egg => egg)) { expect cracks % 2 == 1 }
}
