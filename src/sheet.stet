// Worksheets, with their answer key.
import ./coach
import ./eggs { Egg }
import ./wording
import ./worth { Worths }

pub fn write(nests: [List<Egg>], edit worths: Worths) -> Text {
  var text = "For each nest, write a winning crack, or second if there's none.\n"
  for at, nest in nests { text.add("{at + 1}. {wording.nest(nest)}\n") }

  text.add("\nAnswer key\n")
  for at, nest in nests {
    cracks = coach.wins_smallest_first(nest, edit worths).map(crack => wording.equation(crack))
    text.add("{at + 1}. {if cracks.is_empty() { "second" } else { cracks.join(", ") }}\n")
  }

  typed = nests.map(nest => nest.sorted().map(egg => "{egg}").join(" "))
  text + "To take it here, type quiz {typed.join(" / ")}"
}
