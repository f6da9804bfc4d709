import random

const smog: Answer = [:air_choking, :fog, :cold]

fn said(answer: Answer, covered: Str) -> Text {
  reply(answer, Letters.in_text(covered), Letters.in_text(covered)).spoken()
}

test "more letters take it from grunts toward eloquence" {
  expect said(smog, "hug") == "ugh."
  expect said(smog, "hug of") == "fog."
  expect said(smog, "golf cod art") == "tar. fog. cold."
  expect said(smog, "abcdefghijklmnopqrstuvwxyz".repeat(30))
    == "the air is thick with soot and i choke on it. "
      + "the mist has swallowed the far side of the street. "
      + "the frost has got into the heart of the stone."
}

test "it won't drop the no from 'no sun', or make a happy noise about smog" {
  expect said(smog, "no sun") == "no sun."
  expect said(smog, "sun") == ""
  expect said(smog, "mmm") == ""
}

test "a silent lichen lacks letters that are on the plaque, if any would do" {
  expect reply(smog, Letters.in_text("o"), Letters.in_text("cold"))
    == :silence(Letters.in_text("cld"))
  expect reply(smog, Letters.in_text("o"), Letters.in_text("ox")) == :silence(Letters.in_text("w"))
}

test "the letters that it lacks are enough to break its silence" (
  answer: Answer,
  few: [letters.Letter; 4],
  inscription: Text,
) {
  covered = few.map(letter => "{letters.capital(letter)}").join("")
  :silence(lacking) =
    reply(answer, Letters.in_text(covered), Letters.in_text(inscription)) else return
  added = lacking.list().map(letter => "{letters.capital(letter)}").join("")
  expect said(answer, covered + added) != ""
}

// Deals letters from a shuffled bag, passing over each that would let the lichen speak.
fn silent_hand(answer: Answer, bag: [letters.Letter]) -> Letters {
  var hand = Letters {}
  texts = suitable(answer)
  for letter in bag {
    hand.counts[letter] += 1
    if texts.any(text => hand.after_spelling(text) is not none) { hand.counts[letter] -= 1 }
  }

  hand
}

type BagSize = Int where 0 <= it <= 60

test "however many letters a silent lichen has, it lacks the fewest that are enough" (
  answer: Answer,
  size: BagSize,
  seed: Int,
) {
  var rng = random.new(seed), carved = Letters {}
  bag = List.filled_by(size, _ => letters.Letter(rng.below(26)))
  for letter in bag { carved.counts[letter] += 1 }
  var covered = silent_hand(answer, bag)
  :silence(lacking) = reply(answer, covered, carved) else panic("it has nothing to spell")

  // If the plaque has the letters for anything, it lacks only letters that can be had.
  within_reach = suitable(answer).filter(text => carved.after_spelling(text) is not none)
  fewest = within_reach.map(text => covered.lacking_for(text).total()).min()
  for letter in lacking.list() { covered.counts[letter] += 1 }
  if fewest is some(count) {
    expect lacking.total() == count
    for letter, needed in covered.counts { expect needed <= carved.counts[letter] }
  }

  expect reply(answer, covered, carved).spoken() != ""
}

test "any words beat a grunt, all grunts are equal, and a grunt beats silence" {
  expect Reply.words(["", "wet"]).fullness() > Reply.grunt("urgh").fullness()
  expect Reply.grunt("urgh").fullness() == Reply.grunt("ow").fullness()
  expect Reply.grunt("ow").fullness() > Reply.silence(Letters.in_text("w")).fullness()
}
