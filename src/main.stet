import cli
import io
import ./command
import ./deal { Level }
import ./help
import ./players { Opponent }
import ./session { Session }

// Cracking Number Eggs, a factoring duel. Type help in the game for its commands.
data Options {
  opponent: Opponent = :perfect,  // who to play against
  level: Level = :easy,           // how large the nests are
  seed: Int?,                     // repeat the same nests and replies
}

Options is cli.Cli { opponent as "--opponent", level as "--level" }

fn main() -> u8 {
  options = cli.read<Options>("eggs") catch e { return cli.report(e) }
  play(options) catch e { return io.report(1, "eggs: {e}") }
  0
}

fn play(options: Options) {
  // The game only acts on what the latest line said, and ignores no command.
  claim before Session.obey(_, order) { last command.parse returned order }
  claim after command.parse returned order { Session.obey(command: order) called }

  Console.print("CRACKING NUMBER EGGS\n{help.rules}")
  Console.print("Type a crack as its two factors, like 3 x 4, or type help.\n")
  var sitting =
    Session.start(options.opponent, options.level, options.seed else Random.below(Int.max_value()))

  var input = io.stdin()
  while input.read_line() is some(line) {
    // So what each command keeps true is true for the whole sitting.
    invariant sitting.is_in_order()

    order = command.parse(line.utf8_lossy()) catch mistake {
      Console.print(mistake.advice)
      continue
    }

    sitting.obey(order)
    if order is :quit { return }
  }
}
