// Reads the player's lines, and prints the conversation.
import cli
import io
import unicode
import ./conversation
import ./game { Game }
import ./narrator { Page }
import ./plaque { Plaque }

// Talk with a lichen that can use only the letters it has grown over.
data Options {
  seed: Int?,  // make the lichen grow the same way in every run
}

Options is cli.Cli

fn print(page: Page) {
  if page.lines.is_empty() { return }
  Console.print("")
  for line in page.lines { Console.print(line) }
  Console.print("")
}

fn read_line(edit input: io.Reader) -> Text? { (try input.read_line()).utf8_lossy() }

// Returns none if the input ends first.
fn read_plaque(edit input: io.Reader) -> Plaque? {
  loop {
    line = try read_line(edit input)
    inscription = if unicode.trim(line).is_empty() { conversation.usual_inscription } else { line }
    if Plaque.carve(inscription) is some(carved) { return carved }
    Console.print(narrator.no_letters_hint)
  }
}

fn play(seed: Int) {
  var input = io.stdin()
  print(narrator.introduction())
  carved = read_plaque(edit input) else return
  var state = Game.new(carved, seed)
  print(narrator.first_visit(state))

  while read_line(edit input) is some(line) {
    var page = Page {}
    outcome = conversation.respond(edit state, line, edit page)
    print(page)
    if outcome is :ended { return }
  }
}

fn main() -> u8 {
  options = cli.read<Options>("lichen") catch e { return cli.report(e) }
  play(options.seed else Random.below(1 << 32)) catch e { return io.report(1, "lichen: {e}") }
  0
}
