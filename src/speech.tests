import random

const smog: Answer = [:air_choking, :fog, :cold]

fn said(answer: Answer, covered: Str) -> Text {
  reply(answer, Letters.in_text(covered), Letters.in_text(covered)).spoken()
}

test "more letters take it from grunts toward eloquence" {
  expect said(smog, "hug") == "ugh."
  expect said(smog, "hug of") == "fog."
  expect said(smog, "golf cod art") == "tar. fog. cold."
  expect said(smog, "abcdefghijklmnopqrstuvwxyz".repeat(30))
    == "the air is thick with soot and i choke on it. "
      + "the mist has swallowed the far side of the street. "
      + "the frost has got into the heart of the stone."
}

test "it won't drop the no from 'no sun', or make a happy noise about smog" {
  expect said(smog, "no sun") == "no sun."
  expect said(smog, "sun") == ""
  expect said(smog, "mmm") == ""
}

test "a silent lichen lacks letters that are on the plaque, if any would do" {
  expect reply(smog, Letters.in_text("o"), Letters.in_text("cold"))
    == :silence(Letters.in_text("cld"))
  expect reply(smog, Letters.in_text("o"), Letters.in_text("ox")) == :silence(Letters.in_text("w"))
}

test "the letters that it lacks are enough to break its silence" (
  answer: Answer,
  few: [letters.Letter; 4],
  inscription: Text,
) {
  covered = few.map(letter => "{letters.capital(letter)}").join("")
  :silence(lacking) =
    reply(answer, Letters.in_text(covered), Letters.in_text(inscription)) else return
  added = lacking.list().map(letter => "{letters.capital(letter)}").join("")
  expect said(answer, covered + added) != ""
}

// Deals letters from a shuffled bag, passing over each that would let the lichen speak.
fn silent_hand(answer: Answer, bag: [letters.Letter]) -> Letters {
  var hand = Letters {}
  texts = suitable(answer)
  for letter in bag {
    hand.counts[letter] += 1
    if texts.any(text => hand.after_spelling(text) is not none) { hand.counts[letter] -= 1 }
  }

  hand
}

type BagSize = Int where 0 <= it <= 60

test "however many letters a silent lichen has, it lacks the fewest that are enough" (
  answer: Answer,
  size: BagSize,
  seed: Int,
) {
  var rng = random.new(seed), carved = Letters {}
  bag = List.filled_by(size, _ => letters.Letter(rng.below(26)))
  for letter in bag { carved.counts[letter] += 1 }
  var covered = silent_hand(answer, bag)
  :silence(lacking) = reply(answer, covered, carved) else panic("it has nothing to spell")

  // If the plaque has the letters for anything, it lacks only letters that can be had.
  within_reach = suitable(answer).filter(text => carved.after_spelling(text) is not none)
  fewest = within_reach.map(text => covered.lacking_for(text).total()).min()
  for letter in lacking.list() { covered.counts[letter] += 1 }
  if fewest is some(count) {
    expect lacking.total() == count
    for letter, needed in covered.counts { expect needed <= carved.counts[letter] }
  }

  expect reply(answer, covered, carved).spoken() != ""
}

fn clauses_from(answer: Answer, covered: Letters) -> List<Text> {
  if reply(answer, covered, covered) is :words(clauses) { clauses } else { ["", "", ""] }
}

test "the letters that it wishes for make its reply fuller" (
  answer: Answer,
  owned: List<letters.Letter>,
) {
  var covered = Letters { counts: [each(0, 1, 3, 30); 26] }
  for letter in owned { covered.counts[letter] += 1 }
  before = clauses_from(answer, covered)
  wanted = wish(answer, before, covered, Letters { counts: [999; 26] }) else {
    fullest = clauses_from(answer, Letters { counts: [999; 26] })
    expect before.map(text => search.fullness(text)) == fullest.map(text => search.fullness(text))
    return
  }

  for letter in wanted.list() { covered.counts[letter] += 1 }
  after = clauses_from(answer, covered)
  expect after.sum(text => search.fullness(text)) > before.sum(text => search.fullness(text))
}

test "it wishes only for letters that the plaque has" {
  covered = Letters.in_text("fog")
  expect wish(smog, ["", "fog", ""], covered, covered) is none
  expect wish(smog, ["", "fog", ""], covered, Letters.in_text("fog cold"))
    == Letters.in_text("cold")
}

test "it doesn't wish for a wording that's only as full as the one it has" {
  wording = "the rain trickles down all my letters and i drink"
  covered = Letters.in_text(wording)
  expect clauses_from([:rain], covered) == [wording]
  expect advice([:rain], covered, Letters { counts: [999; 26] }) is none
}

test "a lichen that can give its full answer wishes for nothing" (answer: Answer) {
  plenty = Letters { counts: [999; 26] }
  expect wish(answer, clauses_from(answer, plenty), plenty, plenty) is none
}

test "any words beat a grunt, all grunts are equal, and a grunt beats silence" {
  expect Reply.words(["", "wet"]).fullness() > Reply.grunt("urgh").fullness()
  expect Reply.grunt("urgh").fullness() == Reply.grunt("ow").fullness()
  expect Reply.grunt("ow").fullness() > Reply.silence(Letters.in_text("w")).fullness()
}
