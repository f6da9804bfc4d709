// The short game in README.md has to run just as it's shown.
import server/scenarios
import ../main { pages_of }
import ../reader

const readme_bytes: [u8] = embed "../../README.md"

test "the README's game runs as shown" with scenarios {
  readme = readme_bytes.utf8_lossy()
  seed = reader.between(readme, "--seed ", "\n")?.to_int() else panic("it gives no seed")
  shown = reader.between(readme, "```text\n", "\n```") else panic("it shows no game")
  typed = shown.lines().filter_map(line => line.strip_prefix("> "))
  pages = pages_of(typed, seed)
  var played = copy pages[0]
  for at, line in typed { played.add("\n\n> {line}\n\n{pages[at + 1]}") }
  expect played.trim() == shown
}
