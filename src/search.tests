fn picked(choices: [List<Text>], covered: Str) -> Text? {
  fullest(choices, Letters.in_text(covered)).map(found => found.picks.join("/"))
}

const rain_and_cold: List<List<Text>> = [["rain falls", "rain", ""], ["so cold", "cold", ""]]

test "two plain words beat one flourish" {
  expect picked(rain_and_cold, "rain falls cod") == "rain/cold"
}

test "spare letters go on flourishes" {
  expect picked(rain_and_cold, "rain falls cold") == "rain falls/cold"
}

test "what can't be spelled is left unsaid" {
  expect picked(rain_and_cold, "clods") == "/cold"
  expect picked(rain_and_cold, "") == "/"
}

test "a list with nothing to spell has no selection" { expect picked([["rain"]], "sun") is none }

test "the longest wording gives way if it starves the others" {
  expect picked([["aab", "b"], ["acccc", "c"]], "aabcccc") == "b/acccc"
  expect picked([["acccc", "c"], ["aab", "b"]], "aabcccc") == "acccc/b"
}
