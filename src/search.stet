// Picks one wording from each of several lists, so that together they say as much as a stock of
// letters can spell. An empty wording stands for leaving that thing unsaid.
part proofs/searching

import ./letters { Letters, occurrences }

// This is more than any reply has letters, so telling one more thing beats any amount of flourish.
pub const worth_of_telling = 1000

pub fn fullness(wording: Str) -> Size {
  claim (result == 0) == wording.is_empty()

  if wording.is_empty() { return 0 }
  worth_of_telling + wording.bytes.count(byte => byte.is_letter())
}

pub spec fn total_fullness(picks: [Text]) -> Int { picks.sum(pick => fullness(pick)) }

pub spec fn total_uses(picks: [Text], letter: Int) -> Int {
  picks.sum(pick => occurrences(pick.bytes, letter))
}

pub spec fn is_one_of_each(picks: [Text], choices: [List<Text>]) -> Bool {
  picks.size == choices.size and every at, pick in picks { choices[at].has(pick) }
}

pub spec fn can_spell_all(stock: Letters, picks: [Text]) -> Bool {
  every letter in 0..26 { total_uses(picks, letter) <= stock.counts[letter] }
}

pub data Selection { picks: List<Text>, fullness: Int }

// Returns none if no selection can be spelled. It's fastest if each list has its fullest first.
pub fn fullest(choices: [List<Text>], stock: Letters) -> Selection? {
  claim if result is some(found) {
    is_one_of_each(found.picks, choices)
      and can_spell_all(stock, found.picks)
      and found.fullness == total_fullness(found.picks)
  }

  claim every rival: [Text] {
    if is_one_of_each(rival, choices) and can_spell_all(stock, rival) {
      result is some(found) and total_fullness(rival) <= found.fullness
    }
  }

  if choices.is_empty() { return Selection { picks: [], fullness: 0 } }

  last = choices.size - 1

  // The earlier lists can't do better than they would with the whole stock to themselves.
  ceiling = (try fullest(choices[..last], stock)).fullness

  var best: Selection? = none
  for at, wording in choices[last] {
    invariant if best is some(found) {
      is_one_of_each(found.picks, choices)
        and can_spell_all(stock, found.picks)
        and found.fullness == total_fullness(found.picks)
    }

    invariant every rival: [Text] {
      if is_one_of_each(rival, choices)
          and can_spell_all(stock, rival)
          and choices[last][..at].has(rival[last]) {
        best is some(found) and total_fullness(rival) <= found.fullness
      }
    }

    prove every rival: [Text] {
      if rival.size == choices.size { splits_at_last(rival) }
    } by {
      split_at_last(rival)
    }

    if best is some(leader) and leader.fullness >= ceiling + fullness(wording) { continue }
    left = stock.after_spelling(wording) else continue
    earlier = fullest(choices[..last], left) else continue
    total = earlier.fullness + fullness(wording)
    if best is some(leader) and leader.fullness >= total { continue }
    best = Selection { picks: earlier.picks + [wording], fullness: total }
  }

  best
}
