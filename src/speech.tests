const smog: Answer = [:air_choking, :fog, :cold]

fn said(answer: Answer, covered: Str) -> Text {
  reply(answer, Letters.in_text(covered), Letters.in_text(covered)).spoken()
}

test "more letters take it from grunts toward eloquence" {
  expect said(smog, "hug") == "ugh."
  expect said(smog, "hug of") == "fog."
  expect said(smog, "golf cod art") == "tar. fog. cold."
  expect said(smog, "abcdefghijklmnopqrstuvwxyz".repeat(30))
    == "the air is thick with soot and i choke on it. "
      + "the mist has swallowed the far side of the street. "
      + "the frost has got into the heart of the stone."
}

test "it won't drop the no from 'no sun', or make a happy noise about smog" {
  expect said(smog, "no sun") == "no sun."
  expect said(smog, "sun") == ""
  expect said(smog, "mmm") == ""
}

test "a silent lichen lacks letters that are on the plaque, if any would do" {
  expect reply(smog, Letters.in_text("o"), Letters.in_text("cold"))
    == :silence(Letters.in_text("cld"))
  expect reply(smog, Letters.in_text("o"), Letters.in_text("ox")) == :silence(Letters.in_text("w"))
}

test "the letters that it lacks are enough to break its silence" (
  answer: Answer,
  few: [letters.Letter; 4],
  inscription: Text,
) {
  covered = few.map(letter => "{letters.capital(letter)}").join("")
  :silence(lacking) =
    reply(answer, Letters.in_text(covered), Letters.in_text(inscription)) else return
  added = lacking.list().map(letter => "{letters.capital(letter)}").join("")
  expect said(answer, covered + added) != ""
}
