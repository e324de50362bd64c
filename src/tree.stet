// Draws hatching trees: an egg, its cracks, their chicks, and so on down.
import ./eggs { Egg }
import ./wording
import ./worth { Worth, Worths }

pub type Depth = Int where it >= 1

// Two generations of a times-table egg fit on about a screen.
pub const usual_depth: Depth = 2

// An egg can hatch in many places, and is only drawn again where that would show more of it.
type Drawing {
  lines: List<Text> = [],
  opened: Map<Egg, Int> = Map(),  // The depth to which each egg has been drawn.
  finished: Set<Egg> = Set(),     // The eggs that have been drawn all the way down to primes.
  is_cut_short: Bool = false,
}

pub fn draw(egg: Egg, depth: Depth, edit worths: Worths) -> Text {
  if eggs.is_prime(egg) {
    return "{egg} is prime. It can't be cracked, so it's worth 0."
  }

  var drawing = Drawing {}
  drawing.lines.push(label(egg, edit worths))
  drawing.add_cracks(egg, depth, "", edit worths)
  drawing.lines.push(moral(egg, edit worths))
  if drawing.is_cut_short {
    drawing.lines.push("To open the eggs marked ..., type tree {egg} {depth + 1}.")
  }

  drawing.lines.join("\n")
}

fn label(egg: Egg, edit worths: Worths) -> Text { "({egg}) worth {worths.of_egg(egg)}" }

// Returns what goes before a branch's own line, and before the lines below it.
fn branch(indent: Str, is_last: Bool) -> (Text, Text) {
  if is_last { ("{indent}└─ ", "{indent}   ") } else { ("{indent}├─ ", "{indent}│  ") }
}

fn Drawing.add_cracks(edit self, egg: Egg, depth: Int, indent: Str, edit worths: Worths) {
  @opened[egg] = depth
  var is_finished = true
  cracks = eggs.cracks_of(egg)
  for at, crack in cracks {
    (stem, below) = branch(indent, at == cracks.size - 1)
    @lines.push(
      "{stem}{crack.small} x {crack.large} hatches {wording.chicks(crack)}, leaving {worths.left_by(crack)}"
    )

    var chicks =
      [crack.small_chick(), crack.large_chick()].filter(chick => not eggs.is_prime(chick))
    chicks.dedup()
    for position, chick in chicks {
      @add_chick(chick, depth - 1, below, position == chicks.size - 1, edit worths)
      if not @finished.has(chick) { is_finished = false }
    }
  }

  if is_finished { @finished.add(egg) }
}

fn Drawing.add_chick(
  edit self,
  chick: Egg,
  depth: Int,
  indent: Str,
  is_last: Bool,
  edit worths: Worths,
) {
  (stem, below) = branch(indent, is_last)
  line = stem + label(chick, edit worths)
  if @finished.has(chick) or (@opened.get(chick) is some(drawn) and drawn >= depth) {
    @lines.push("{line}, as above")
  } else if depth == 0 {
    @is_cut_short = true
    @lines.push("{line} ...")
  } else {
    @lines.push(line)
    @add_cracks(chick, depth, below, edit worths)
  }
}

// Says how the egg's worth follows from its cracks.
fn moral(egg: Egg, edit worths: Worths) -> Text {
  var left = Set<Worth>()
  for crack in eggs.cracks_of(egg) { left.add(worths.left_by(crack)) }
  listed = left.keys().sorted().map(value => "{value}").join(", ")

  """
    A crack leaves the worth of its two chicks, once equal tokens have cancelled.
    The cracks of {egg} leave {listed}.
    Counting from 0, the first number missing is {worths.of_egg(egg)}, so that's its worth.
    """
}
