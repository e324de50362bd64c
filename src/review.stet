// Looks back over a game for the wins that were missed.
import ./coach
import ./eggs { Crack }
import ./game { Turn }
import ./wording
import ./worth { Worths }

pub type Verdict = kept_win | missed_win(Crack) | no_chance

pub fn judge(turn: Turn, edit worths: Worths) -> Verdict {
  proved require turn.nest.has(turn.crack.egg)
  claim (result is :no_chance) == not eggs.can_win(turn.nest)
  claim (result is :kept_win) == eggs.is_winning(turn.nest, turn.crack)
  claim if result is :missed_win(better) { eggs.is_winning(turn.nest, better) }

  better = coach.advice(turn.nest, :oldest_first, edit worths) else return :no_chance
  if worths.can_win(eggs.hatch(turn.nest, turn.crack)) { :missed_win(better) } else { :kept_win }
}

pub fn Verdict.remark(self) -> Text {
  match self {
    :kept_win => "a winning crack"
    :missed_win(better) => "missed a win, as {wording.equation(better)} wins"
    :no_chance => "no crack would have won"
  }
}

// A student who went second is shown the first crack that would have won.
pub type WrongSide = went_first | went_second(Crack)

// Judges the student's choice of side by the game's first turn. Returns none if they chose well.
pub fn judge_side(opening: Turn, edit worths: Worths) -> WrongSide? {
  claim (result is some(:went_first)) == (opening.seat is :one and not eggs.can_win(opening.nest))
  claim (result is some(:went_second(_))) == (opening.seat is :two and eggs.can_win(opening.nest))
  claim if result is some(:went_second(better)) { eggs.is_winning(opening.nest, better) }

  match (opening.seat, coach.advice(opening.nest, :oldest_first, edit worths)) {
    (:one, none) => :went_first
    (:two, some(better)) => :went_second(better)
    else => none
  }
}

pub fn WrongSide.remark(self) -> Text {
  match self {
    :went_first => "You went first: missed a win, as going second wins"
    :went_second(better) => "You went second: {Verdict.missed_win(better).remark()}"
  }
}
