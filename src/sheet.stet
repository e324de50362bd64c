// Worksheets, with their answer key.
import ./eggs { Crack, Egg }
import ./wording
import ./worth { Worths }

// Lists every winning crack once, by egg and then by smaller factor.
pub fn key(nest: [Egg], edit worths: Worths) -> List<Crack> {
  claim every crack: Crack { result.has(crack) == eggs.is_winning(nest, crack) }
  claim every crack: Crack { result.count_of(crack) <= 1 }
  claim result.is_empty() == not eggs.can_win(nest)
  claim every later in 0..result.size {
    every earlier in 0..later { is_no_later(result[earlier], result[later]) }
  }

  worths.winning_cracks(nest).sorted_by(crack => (crack.egg, crack.small))
}

pub spec fn is_no_later(crack: Crack, other: Crack) -> Bool {
  crack.egg < other.egg or (crack.egg == other.egg and crack.small <= other.small)
}

pub fn write(nests: [List<Egg>], edit worths: Worths) -> Text {
  var text = "For each nest, write a winning crack, or second if there's none.\n"
  for at, nest in nests { text.add("{at + 1}. {wording.nest(nest)}\n") }

  text.add("\nAnswer key\n")
  for at, nest in nests {
    cracks = key(nest, edit worths).map(crack => wording.equation(crack))
    text.add("{at + 1}. {if cracks.is_empty() { "second" } else { cracks.join(", ") }}\n")
  }

  typed = nests.map(nest => nest.sorted().map(egg => "{egg}").join(" "))
  text + "To take it here, type quiz {typed.join(" / ")}"
}
