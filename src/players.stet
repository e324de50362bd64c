// Who sits in each seat, and what the game calls them.
import ./game { Seat }
import ./hen { Strength }

pub table Opponent | strength: Strength? {
  sleepy           | :sleepy
  clever           | :clever
  perfect          | :perfect
  friend           | none
}

// Each Hen plays at the strength that she's named for, and nobody plays for a friend.
claim every opponent: Opponent {
  if opponent.strength is some(strength) {
    strength.name == opponent.name
  } else {
    opponent is :friend
  }
}

pub table Opponent.introduction(self) -> Str {
  :sleepy  => "The Hen is sleepy, and cracks eggs at random."
  :clever  => "The Hen is clever, but only looks ahead once the eggs are small."
  :perfect => "The Hen plays perfectly. Give her one chance, and she'll take it."
  :friend  => "Two players share the keyboard."
}

pub table Opponent.player_in(self, seat: Seat) -> Player {
  :friend | :one => :friend_one
  :friend | :two => :friend_two
  _       | :one => :student
  _       | :two => :hen
}

// A sentence that's about a player opens with their title. A byline follows their count of missed
// wins.
pub table Player | title: Str | in_sentence: Str | prompt: Str            | byline: Str {
  student        | "You"      | "you"            | "Your turn."           | ""
  hen            | "The Hen"  | "the Hen"        | "The Hen's turn."      | " by the Hen"
  friend_one     | "Player 1" | "Player 1"       | "Player 1, your turn." | " by Player 1"
  friend_two     | "Player 2" | "Player 2"       | "Player 2, your turn." | " by Player 2"
}

pub fn Player.is_human(self) -> Bool { self is not :hen }
