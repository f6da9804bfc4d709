// Worked examples of carving the inscription.
import server/scenarios
import ../main { last_page, transcript }

test "an inscription with no letters is asked for again" with scenarios {
  expect transcript(["1911", "Rest"]).contains("from A to Z. What does it say? ~ 1952.")
}

test "styled letters are carved plain, and a chore on a wide glyph shows beneath it"
    with scenarios {
  typed = "1911 — 安息\nÆ Þ\nＲ𝐞ﬆ Ⅳ, aged 8½ 安息\nscrub E1\nwater D1"
  expect transcript([typed], seed: 3).count("at least one letter from A to Z.") == 2
  expect last_page([typed, "look"], seed: 3).lines()[1..3] == [
    "  1 │          R E S T   I V , ▒▒a▒g▒e▒d▒~~8~½___安息__          │",
    "    │                                            ____            │",
  ]
  expect last_page([typed, "find V"], seed: 3) == "V lies bare in C1."
  expect last_page([typed, "find Z"], seed: 3) == "The plaque has no Z."
}

test "an inscription can be a question" with scenarios {
  expect transcript(["Wait?"]).contains("~ 1952.")
}

test "a letter with a stroke counts as its plain one, and keeps its stroke" with scenarios {
  expect last_page(["Øl Łódź", "find O"]) == "O lies bare in C1."

  printed = transcript(["Łø Đħ", "find O", "find L", "find D", "find H"])
  expect printed.contains("│ Ł Ø Đ ħ▒▒▒▒▒▒▒▒▒ │") and printed.contains("Its letters: h Ask")
  expect printed.ends_with(
    "O lies bare in C1. L lies bare in C1. D lies bare in D1. It already covers every H."
  )
}
