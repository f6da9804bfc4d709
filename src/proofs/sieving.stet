// The terms and lemmas which show that the sieve never holds back a fuller reply.
part of sieve

spec fn is_fullest_first(ways: [Way]) -> Bool {
  every at, way in ways {
    every later in at..ways.size { ways[later].fullness <= way.fullness }
  }
}

spec fn has_way(ways: [Way], text: Text) -> Bool {
  any way in ways { way.text == text }
}

spec fn tells(text: Text, fact: Fact) -> Bool { text == "" or phrasebook.wordings(fact).has(text) }

spec fn tells_each(clauses: [Text], told: [Fact]) -> Bool {
  clauses.size == told.size and every at, clause in clauses { tells(clause, told[at]) }
}

spec fn stands_for(opening: Opening, clauses: [Text]) -> Bool {
  opening.fullness == search.total_fullness(clauses)
    and every letter in 0..26 { opening.counts[letter] == search.total_uses(clauses, letter) }
}

spec fn has_opening(openings: [Opening], clauses: [Text]) -> Bool {
  any opening in openings { stands_for(opening, clauses) }
}

spec fn has_every_opening(openings: [Opening], told: [Fact]) -> Bool {
  every rival: [Text] {
    if tells_each(rival, told) { has_opening(openings, rival) }
  }
}

spec fn is_joined(opening: Opening, start: Opening, way: Way) -> Bool {
  opening.fullness == start.fullness + way.fullness
    and every at in 0..32 { opening.counts[at] == start.counts[at] + way.counts[at] }
}

spec fn is_spelled(clauses: [Text], told: [Fact], stock: Counts) -> Bool {
  tells_each(clauses, told)
    and every letter in 0..26 { search.total_uses(clauses, letter) <= stock[letter] }
}

// No wordings that the stock can spell together are fuller than the limit.
spec fn is_limit(limit: Int, told: [Fact], stock: Counts) -> Bool {
  every rival: [Text] {
    if is_spelled(rival, told, stock) { search.total_fullness(rival) <= limit }
  }
}

// The same holds of the replies that end in this way.
spec fn cannot_win(last: Way, earlier: [Fact], stock: Counts, to_beat: Int) -> Bool {
  every rival: [Text] {
    if packed.is_enough(stock, last.counts)
        and tells_each(rival, earlier)
        and every letter in 0..26 {
          search.total_uses(rival, letter) + last.counts[letter] <= stock[letter]
        } {
      search.total_fullness(rival) + last.fullness <= to_beat
    }
  }
}

proof fn joining_misses_none(joined: [Opening], starts: [Opening], ways: [Way], told: [Fact]) {
  require told.size > 0, has_every_opening(starts, told[..told.size - 1])
  require every text: Text {
    if tells(text, told[told.size - 1]) { has_way(ways, text) }
  }

  require every start in starts {
    every way in ways {
      any opening in joined { is_joined(opening, start, way) }
    }
  }

  claim has_every_opening(joined, told)

  spec last = told.size - 1
  prove every rival: [Text] {
    if tells_each(rival, told) { has_opening(joined, rival) }
  } by {
    prove has_opening(starts, rival[..last]) and has_way(ways, rival[last])
    if starts.first_where(one => stands_for(one, rival[..last])) is some(start)
        and ways.first_where(one => one.text == rival[last]) is some(way)
        and joined.first_where(one => is_joined(one, start, way)) is some(opening) {
      search.split_at_last(rival)
      prove stands_for(opening, rival)
    }
  }
}

proof fn no_last_way_wins(ways: [Way], told: [Fact], stock: Counts, to_beat: Int) {
  require told.size > 0
  require every text: Text {
    if tells(text, told[told.size - 1]) { has_way(ways, text) }
  }

  require every way in ways { cannot_win(way, told[..told.size - 1], stock, to_beat) }

  claim is_limit(to_beat, told, stock)

  spec last = told.size - 1
  prove every rival: [Text] {
    if is_spelled(rival, told, stock) { search.total_fullness(rival) <= to_beat }
  } by {
    // The rival's last clause is one of the ways that were tried.
    prove has_way(ways, rival[last])
    prove every way in ways {
      if way.text == rival[last] { search.total_fullness(rival) <= to_beat }
    } by {
      loses_with_its_last_way(rival, way, told, stock, to_beat)
    }
  }
}

proof fn loses_with_its_last_way(
  rival: [Text],
  way: Way,
  told: [Fact],
  stock: Counts,
  to_beat: Int,
) {
  require told.size > 0, is_spelled(rival, told, stock), way.text == rival[told.size - 1]
  require cannot_win(way, told[..told.size - 1], stock, to_beat)

  claim search.total_fullness(rival) <= to_beat
}
