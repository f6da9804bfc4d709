// Worked examples of `find`.
import server/scenarios
import ../main { last_page }

test "find tells of a watered letter until it's scrubbed or covered" with scenarios {
  (chores, answer) = each(
    ("water B1", "G is already watered in B1. G lies bare in C4, D5 and F6."),
    ("water B1\nscrub B1", "G lies bare in B1, C4, D5 and F6."),
    ("water B1\nscrub B1\nwater B1\nwait", "G lies bare in C4, D5 and F6."),
  )
  expect last_page(["", chores, "find G"], seed: 7) == answer
}

test "watered patches aren't among the six bare ones, and an empty sentence is left out"
    with scenarios {
  (typed, answer) = each(
    ("find J", "J is already watered in A5."),
    ("find Q", "Q lies bare in B7."),
    ("find U", "U is already watered in A5 and C7. U lies bare in C1, B2 and D4."),
    (
      "water B1\nfind A",
      "A is already watered in B1. A lies bare in E2, B3, C3, D4, E4, E5 and\nelsewhere.",
    ),
  )
  expect last_page(["", "water A5 C7", typed], seed: 7) == answer
}

const accented_inscription = "Zoë Éluard of Łódź, who ran the mill"

test "find takes an accented or styled letter as its plain one" with scenarios {
  (typed, answer) = each(
    ("É", "E lies bare in A1, B1 and C2."),
    ("é?", "E lies bare in A1, B1 and C2."),
    ("e\u{301}", "E lies bare in A1, B1 and C2."),
    ("ł", "L lies bare in B1, D1 and D2."),
    ("Ø", "O lies bare in A1, C1, D1 and E1."),
    ("Ｒ", "R lies bare in F1."),
    ("ñ", "N lies bare in F1."),
  )
  expect last_page([accented_inscription, "find {typed}"]) == answer
}

test "find gives the hint for what isn't carved as one plain letter" with scenarios {
  expect last_page([accented_inscription, "find {each("ß", "Æ", "Ŧ")}"])
    == "Name one letter, as in \"find S\"."
}
