const smog: Answer = [:air_choking, :fog, :cold]

fn said(answer: Answer, covered: Str) -> Text {
  reply(answer, Letters.in_text(covered), Letters.in_text(covered)).spoken()
}

test "more letters take it from grunts toward eloquence" {
  expect said(smog, "hug") == "ugh."
  expect said(smog, "hug of") == "fog."
  expect said(smog, "golf cod art") == "tar. fog. cold."
  expect said(smog, "abcdefghijklmnopqrstuvwxyz".repeat(30))
    == "the air is thick with soot and i choke on it. "
      + "the mist has swallowed the far side of the street. "
      + "the frost has got into the heart of the stone."
}

test "it won't drop the no from 'no sun', or make a happy noise about smog" {
  expect said(smog, "no sun") == "no sun."
  expect said(smog, "sun") == ""
  expect said(smog, "mmm") == ""
}

test "a silent lichen lacks letters that are on the plaque, if any would do" {
  expect reply(smog, Letters.in_text("o"), Letters.in_text("cold"))
    == :silence(Letters.in_text("cld"))
  expect reply(smog, Letters.in_text("o"), Letters.in_text("ox")) == :silence(Letters.in_text("w"))
}

test "the letters that it lacks are enough to break its silence" (
  answer: Answer,
  few: [letters.Letter; 4],
  inscription: Text,
) {
  covered = few.map(letter => "{letters.capital(letter)}").join("")
  :silence(lacking) =
    reply(answer, Letters.in_text(covered), Letters.in_text(inscription)) else return
  added = lacking.list().map(letter => "{letters.capital(letter)}").join("")
  expect said(answer, covered + added) != ""
}

fn clauses_from(answer: Answer, covered: Letters) -> List<Text> {
  if reply(answer, covered, covered) is :words(clauses) { clauses } else { ["", "", ""] }
}

test "the letters that it wishes for make its reply fuller" (
  answer: Answer,
  owned: List<letters.Letter>,
) {
  var covered = Letters {}
  for letter in owned { covered.counts[letter] += 1 }
  before = clauses_from(answer, covered)
  wanted = wish(answer, before, covered, Letters { counts: [999; 26] }) else {
    expect before == clauses_from(answer, Letters { counts: [999; 26] })
    return
  }

  for letter in wanted.list() { covered.counts[letter] += 1 }
  after = clauses_from(answer, covered)
  expect after.sum(text => search.fullness(text)) > before.sum(text => search.fullness(text))
}

test "it wishes only for letters that the plaque has" {
  covered = Letters.in_text("fog")
  expect wish(smog, ["", "fog", ""], covered, covered) is none
  expect wish(smog, ["", "fog", ""], covered, Letters.in_text("fog cold"))
    == Letters.in_text("cold")
}

test "a lichen that can give its full answer wishes for nothing" (answer: Answer) {
  plenty = Letters { counts: [999; 26] }
  expect wish(answer, clauses_from(answer, plenty), plenty, plenty) is none
}
