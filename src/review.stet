// Looks back over a game for the wins that were missed.
import ./coach
import ./eggs { Crack }
import ./game { Turn }
import ./wording
import ./worth { Worths }

pub type Verdict = kept_win | missed_win(Crack) | no_chance

pub fn judge(turn: Turn, edit worths: Worths) -> Verdict {
  proved require turn.nest.has(turn.crack.egg)
  claim (result is :no_chance) == not eggs.can_win(turn.nest)
  claim (result is :kept_win) == eggs.is_winning(turn.nest, turn.crack)
  claim if result is :missed_win(better) { eggs.is_winning(turn.nest, better) }

  better = coach.advice(turn.nest, edit worths) else return :no_chance
  if worths.can_win(eggs.hatch(turn.nest, turn.crack)) { :missed_win(better) } else { :kept_win }
}

pub fn Verdict.remark(self) -> Text {
  match self {
    :kept_win => "a winning crack"
    :missed_win(better) => "missed a win, as {wording.equation(better)} wins"
    :no_chance => "no crack would have won"
  }
}
