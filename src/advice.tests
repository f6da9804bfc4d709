fn clauses_from(answer: Answer, covered: Letters) -> List<Text> {
  if speech.reply(answer, covered, covered) is :words(clauses) { clauses } else { ["", "", ""] }
}

test "the letters that it wishes for make its reply fuller" (
  answer: Answer,
  owned: List<letters.Letter>,
) {
  var covered = Letters { counts: [each(0, 1, 3, 30); 26] }
  for letter in owned { covered.counts[letter] += 1 }
  before = clauses_from(answer, covered)
  wanted = wish(answer, before, covered, Letters { counts: [999; 26] }) else {
    fullest = clauses_from(answer, Letters { counts: [999; 26] })
    expect before.map(text => search.fullness(text)) == fullest.map(text => search.fullness(text))
    return
  }

  for letter in wanted.list() { covered.counts[letter] += 1 }
  after = clauses_from(answer, covered)
  expect after.sum(text => search.fullness(text)) > before.sum(text => search.fullness(text))
}

test "it wishes only for letters that the plaque has" {
  smog: Answer = [:air_choking, :fog, :cold]
  covered = Letters.in_text("fog")
  expect wish(smog, ["", "fog", ""], covered, covered) is none
  expect wish(smog, ["", "fog", ""], covered, Letters.in_text("fog cold"))
    == Letters.in_text("cold")
}

test "it doesn't wish for a wording that's only as full as the one it has" {
  wording = "the rain trickles down all my letters and i drink"
  covered = Letters.in_text(wording)
  expect clauses_from([:rain], covered) == [wording]
  expect for_answer([:rain], covered, Letters { counts: [999; 26] }) is none
}

test "a lichen that can give its full answer wishes for nothing" (answer: Answer) {
  plenty = Letters { counts: [999; 26] }
  expect wish(answer, clauses_from(answer, plenty), plenty, plenty) is none
}
