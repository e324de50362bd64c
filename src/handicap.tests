import ./model

type SmallEgg = Int where 2 <= it <= 40

fn described(nest: [Egg]) -> List<Text> {
  var worths = Worths.new()
  offers(nest, edit worths).map(offer => offer.describe())
}

test "a lost nest can be turned in several ways" {
  expect described([4, 9, 7]) == [
    "Take out (4): 1 of 1 first crack will win.",
    "Take out (9): 1 of 1 first crack will win.",
    "Put in (4): 2 of 2 first cracks will win.",
    "Put in (12): 1 of 4 first cracks will win.",
    "Put in (30): 1 of 5 first cracks will win.",
    "Go second: every first crack has a winning reply.",
  ]
}

test "a winnable nest is only offered what makes it easier" {
  expect described([4, 12]) == [
    "Take out (4): 1 of 2 first cracks will win.",
    "Take out (12): 1 of 1 first crack will win.",
  ]
  expect described([4]).is_empty()
}

test "a full search wins every offer, and a lost nest always gets one" (small: [SmallEgg; 2]) {
  var worths = Worths.new()
  found = offers(small.map(egg => egg), edit worths)
  expect model.is_win(small.map(egg => egg)) or not found.is_empty()
  for offer in found {
    expect model.is_win(offer.make_nest().map(egg => egg)) == (offer.change is not :go_second)
  }
}

fn modeled(nest: [Egg], edit worths: Worths) -> List<model.Handicap> {
  offers(nest, edit worths).map(offer => model.Handicap {
    wording: offer.describe(),
    nest: offer.make_nest().map(egg => Int(egg)).sorted(),
    goes_second: offer.change is :go_second,
  })
}

test "the offers and their odds are the model's, for every two eggs up to 30" {
  var worths = Worths.new(), seen = Map<List<Int>, Bool>()
  for a in 2..=30 {
    for b in 2..=30 {
      expect modeled([a, b], edit worths) == model.handicaps([a, b], edit seen)
    }
  }
}

test "twins, triplets and spare eggs that are there already get the model's odds" {
  var worths = Worths.new(), seen = Map<List<Int>, Bool>()
  kinds: List<Egg> = [4, 6, 7, 12, 30]
  for a in kinds {
    for b in kinds {
      for c in kinds {
        expect modeled([a, b, c], edit worths) == model.handicaps([a, b, c], edit seen)
      }
    }
  }
}

// The count comes from a separate solver.
test "a nest of a thousand eggs gets its offers without a long wait" {
  expect described(List.filled_by(1000, at => Egg(at + 2))).size == 398
}
