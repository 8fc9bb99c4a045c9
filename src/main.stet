// Ring for Another Porter: a hotel game that reads and prints whole lines.
import cli
import io
import ./desk
import ./hotel { Hotel }

// Run a hotel whose porters have one unbreakable habit each. Type "help" once you're inside.
data Options {
  seed: Int?,  // play the hotel with this number, in place of a random one
}

Options is cli.Cli { seed as "--seed N" }

// Random seeds are kept short, so that a player can note one down.
const random_seeds = 1_000_000

fn print_lines(lines: [Text]) {
  for line in lines { Console.print(line) }
}

fn play(seed: Int) {
  var hotel = Hotel.new(seed), input = io.stdin()
  Console.print("(seed {seed})")
  print_lines(desk.greet(hotel))
  while input.read_line() is some(line) {
    reply = desk.answer(edit hotel, line.utf8_lossy())
    print_lines(reply.lines)
    if reply.ends_game { return }
  }
}

fn main() -> u8 {
  options = cli.read<Options>("porter") catch e { return cli.report(e) }
  play(options.seed else Random.below(random_seeds)) catch e { return io.report(2, "porter: {e}") }
  0
}
