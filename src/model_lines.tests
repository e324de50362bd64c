// Random lines to type, which suit where the model's sitting stands.
import random { Rng }
import ./model
import ./model_sitting { Sitting }
import ./players { Opponent }

// Legal cracks are typed often enough that many games are played to the end.
pub fn random_game_line(sitting: Sitting, edit rng: Rng) -> Text {
  if rng.chance(0.4) and rng.choice(model.moves(sitting.nest)) is some(move) {
    return if rng.chance(0.5) {
      "{move.small} x {move.large}"
    } else {
      "{move.large} x {move.small}"
    }
  }

  lines: List<Text> = [
    "{rng.between(-1, 6)} x {rng.between(-1, 6)}",
    "1 x {sitting.nest[rng.below(sitting.nest.size)]}",
    "nest {rng.between(2, 30)} {rng.between(2, 30)}",
    "opponent {Opponent.all[rng.below(4)].name}",
    "handicap {rng.between(0, 6)}",
    "tree 12",
  ]
    + "new mystery again second undo look hint why review handicap rules help".words()
      .map(word => copy word)
  lines[rng.below(lines.size)]
}

pub fn random_quiz_line(sitting: Sitting, edit rng: Rng) -> Text {
  if sitting.to_ask.first() is some(nest)
      and rng.chance(0.5)
      and rng.choice(model.moves(nest)) is some(move) {
    return "{move.large} x {move.small}"
  }

  nests = List.filled_by(rng.between(1, 4), _ => "{rng.between(2, 30)} {rng.between(2, 30)}")
  lines: List<Text> = [
    "quiz {nests.join(" / ")}",
    "quiz missed",
    "sheet missed",
    "sheet 18",
    "second",
    "hint",
    "stop",
  ]
  lines[rng.below(lines.size)]
}
