fn is_plain(wording: Str) -> Bool {
  not wording.is_empty()
    and not wording.contains(" ,")
    and wording.bytes.all(byte => byte is 'a'..='z' | ' ' | ',')
}

test "each fact has many wordings, all in letters that can be counted" {
  fact = each(Fact.all)
  expect wordings(fact).size >= 12
  for wording in wordings(fact) {
    expect is_plain(wording)
    expect wording.size * 3 < search.worth_of_telling
  }
}

test "no wording stands for two facts, unless one is a stronger form of the other" {
  for fact in Fact.all {
    for rival in Fact.all[..Int(fact)] {
      if rival.subject != fact.subject or (rival, fact) is (:air_clean, :air_sweet) { continue }
      expect wordings(fact).filter(wording => wordings(rival).has(wording)) == []
    }
  }
}

test "no grunt stands for two feelings" {
  for grunt in grunts(each(Feeling.all)) {
    expect is_plain(grunt)
    expect Feeling.all.count(feeling => grunts(feeling).has(grunt)) == 1
  }
}

// What some English words tell a listener: that one of these facts holds.
const telltales: List<(Text, List<Fact>)> = [
  ("soot smoke tar ash haze", [:air_choking, :air_smoky, :air_clearing]),
  ("foul choke poison dirty stale stings", [:air_choking, :air_smoky]),
  ("clean fresh pure sweet", [:air_clean, :air_sweet]),
  ("fog mist", [:fog]),
  ("rain rains drizzle wet", [:rain]),
  ("wind gale", [:wind]),
  ("snow snows", [:snow]),
  ("sun sunlit bright dry", [:sun]),
  ("cold frost ice icy", [:cold]),
  ("warm", [:mild, :hot]),
  ("hot heat", [:hot]),
  ("din work roars", [:works_roaring, :works_failing]),
  ("ruin rust", [:works_ruined]),
  ("homes flats", [:works_homes]),
  ("crowds busy many", [:town_crowded]),
  ("empty deserted", [:town_empty]),
  ("tears grief mourn", [:dead_mourned, :dead_fading]),
  ("forgotten", [:dead_forgotten]),
  ("roses remembered", [:dead_remembered]),
  ("sore hurt brush ache", [:scrubbed]),
  ("water watered tended", [:watered]),
  ("alone", [:untended]),
  ("tiny dot", [:speck]),
  ("big vast broad", [:broad]),
  ("tall adult", [:you_grown]),
]

test "a wording only affirms what its fact implies, and only denies what it rules out" {
  fact = each(Fact.all)
  for wording in wordings(fact) {
    words = wording.words().map(word => word.trim_suffix(","))
    for at, word in words {
      (_, implied) = telltales.first_where(entry => entry.0.words().has(word)) else continue
      is_denied = at > 0 and words[at - 1] is "no" | "not" | "nothing"
      expect (wording, implied.has(fact)) == (wording, not is_denied)
    }
  }
}
