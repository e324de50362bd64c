// What `rules` and `help` print.

pub const rules = """
  Take turns to crack an egg into two factors above one. Both factors grow by
  one as they hatch, so cracking 12 = 3 x 4 puts 4 and 5 in the nest.
  Primes can't be cracked. The last player to crack an egg wins.
  """

pub const commands = """
  Play
    3 x 4             crack the egg 12 (12 = 3 x 4 works too)
    second            let the other player make the first crack
    undo              take back your last crack
    look              show the nest
  Start a game
    new [LEVEL]       a nest that you can win: easy, medium or hard
    mystery [LEVEL]   a nest where you work out whether to go first or second
    nest 12 30 ...    a nest of your own
    again             the same nest again
    opponent NAME     the Hen when sleepy, clever or perfect, or a friend
  Ask the coach
    hint              which egg to look at
    why               the perfect play from here, and why it works
    tree 24 [DEPTH]   all that can hatch from an egg, and what it's worth
    review            every crack so far, and the wins that were missed
    handicap [N]      list changes to the nest that favor you, or take one
  Test yourself
    quiz [LEVEL]      ten nests: answer with a winning crack, or else second
                      (hint and why forfeit that question's point)
    quiz 12 30 / 6 6  a quiz of your own nests
    quiz missed       retry the last quiz's questions that scored no point
    stop              end the quiz, and go back to your game
    sheet ...         a worksheet and answer key, from the same words as quiz
  rules, help, quit
  """
