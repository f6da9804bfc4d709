// Worked examples of carving the inscription.
import server/scenarios
import ../main { last_page, transcript }

test "an inscription with no letters is asked for again" with scenarios {
  expect transcript(["1911", "Rest"]).contains("from A to Z. What does it say? ~ 1952.")
}

test "an inscription can be a question" with scenarios {
  expect transcript(["Wait?"]).contains("~ 1952.")
}

test "a letter with a stroke counts as its plain one, and keeps its stroke" with scenarios {
  expect last_page(["Øl Łódź", "find O"]) == "O lies bare in C1."

  printed = transcript(["Łø Đħ", "find O", "find L", "find D", "find H"])
  expect printed.contains("│ Ł Ø Đ ħ▒▒▒▒▒▒▒▒▒ │") and printed.contains("Its letters: h Ask")
  expect printed.ends_with(
    "O lies bare in C1. L lies bare in C1. D lies bare in D1. It already covers every H."
  )
}
