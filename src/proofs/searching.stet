// The lemma that lets the search, and the sieve, take a reply's last clause by itself.
part of search

pub spec fn splits_at_last(picks: [Text]) -> Bool {
  last = picks.last() else return true
  earlier = picks[..picks.size - 1]
  total_fullness(picks) == total_fullness(earlier) + fullness(last) and every letter in 0..26 {
    total_uses(picks, letter) == total_uses(earlier, letter) + occurrences(last.bytes, letter)
  }
}

pub proof fn split_at_last(picks: [Text]) { claim splits_at_last(picks) }
