// A short way to write many wordings. "(cold|) rain (falls|)" stands for four of them.

const parentheses = ascii_set("()")

// Parentheses hold alternatives, and can't be nested.
pub fn expand(pattern: Str) -> List<Text> {
  var wordings: List<Text> = [""]
  for part in pattern.split_in(parentheses) {
    wordings = wordings.flat_map(start => part.split('|').map(ending => "{start}{ending}"))
  }

  wordings.map(wording => wording.words().list().join(" "))
}

expect expand("rain") == ["rain"]
expect expand("(cold|) rain (falls|)") == ["cold rain falls", "cold rain", "rain falls", "rain"]

expect expand("so (very|) wet(, again|)")
  == ["so very wet, again", "so very wet", "so wet, again", "so wet"]
