// Other modules' tests make their cracks with this.
pub fn crack_into(a: Int, b: Int) -> Crack {
  Crack.of(a * b, a, b) else panic("the factors are above one")
}

fn factor_pairs(cracks: [Crack]) -> List<(Int, Int)> {
  cracks.map(crack => (crack.small, crack.large))
}

test "an egg's cracks are its factor pairs" {
  expect factor_pairs(cracks_of(36)) == [(2, 18), (3, 12), (4, 9), (6, 6)]
  expect factor_pairs(cracks_of(4)) == [(2, 2)]
  expect cracks_of(each(2, 3, 13, 97)).is_empty()
}

test "a crack needs two factors above one, with the right product" {
  expect Crack.of(12, 4, 3) == Crack { egg: 12, small: 3, large: 4 }
  (a, b) = each((1, 12), (12, 1), (-3, -4), (0, 0), (3, 5), (Int.max_value(), 2))
  expect Crack.of(12, a, b) is none
}

test "equal eggs don't repeat their cracks" {
  expect factor_pairs(legal_cracks([6, 7, 12, 6])) == [(2, 3), (2, 6), (3, 4)]
  expect legal_cracks([]).is_empty()
}

test "a crack replaces one egg with its grown factors" {
  expect hatch([12, 7, 12], Crack { egg: 12, small: 3, large: 4 }) == [7, 12, 4, 5]
}
