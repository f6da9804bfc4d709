// Tells quickly whether some letters could make a reply fuller than a given one. A plan asks that
// of nearly 300,000 stocks of letters, and there's no time to work out a reply for each.
//
// A reply in words is an opening, which is a way to tell each fact but the last, and then a way to
// tell the last fact. The sieve takes each of those last ways out of the stock in turn, and looks
// up the fullest opening that the rest can spell.
part sieve/ways, proofs/sieving

import ./facts { Fact, Feeling }
import ./letters { Letters, occurrences }
import ./openings { Index, Opening }
import ./packed { Counts }
import ./phrasebook
import ./search
import ./speech { Answer }

// On some plaques, nearly every opening would have to be tried with every way to tell the last
// fact. With an index of the openings, each of those ways takes one lookup, whatever the stock is.
pub type Sieve { earlier_facts: List<Fact>, index: Index }
  claim every rival: [Text] {
    if tells_each(rival, @earlier_facts) {
      any opening: Opening { @index.has(opening) and stands_for(opening, rival) }
    }
  }

pub fn Sieve.new(answer: Answer) -> Sieve {
  claim result.is_for(answer)

  earlier_facts = answer[..answer.size - 1]
  Sieve { earlier_facts, index: Index.of(openings_of(earlier_facts)) }
}

// Rebuilds the index if the answer opens with other facts, which is slow.
pub fn Sieve.refit(edit self, answer: Answer) {
  claim @is_for(answer)

  if not @is_for(answer) { self = Sieve.new(answer) }
}

pub fn Sieve.is_for(self, answer: Answer) -> Bool { @earlier_facts == answer[..answer.size - 1] }

pub fn Sieve.might_beat(self, answer: Answer, covered: Letters, to_beat: Int) -> Bool {
  proved require @is_for(answer)

  claim result or speech.is_capped(answer, covered, to_beat)

  stock = packed.of(covered)
  if to_beat < speech.grunt_fullness {
    grunts = ways_to_grunt(answer[0].feeling)
    if grunts.any(grunt => packed.has_all(stock, grunt.counts)) { return true }
  }

  // Saying nothing is always possible, so a limit is never below 0.
  spec nothing = List.filled(answer.size, "")
  prove is_spelled(nothing, answer, stock) and search.total_fullness(nothing) == 0
  @words_might_beat(answer, stock, to_beat)
}

simd fn Sieve.words_might_beat(self, answer: Answer, stock: Counts, to_beat: Int) -> Bool {
  proved require @is_for(answer)

  claim result or is_limit(to_beat, answer, stock)

  ceiling = @opening_fullness(stock)
  ways = ways_to_tell(answer[answer.size - 1])
  for at, way in ways {
    invariant every tried in ways[..at] { cannot_win(tried, @earlier_facts, stock, to_beat) }

    if ceiling + way.fullness <= to_beat { break }
    if packed.has_all(stock, way.counts)
        and @opening_fullness(packed.minus(stock, way.counts)) + way.fullness > to_beat {
      return true
    }
  }

  proof no_last_way_wins(ways, answer, stock, to_beat)
  false
}

inline fn Sieve.opening_fullness(self, stock: Counts) -> Size {
  claim is_limit(result, @earlier_facts, stock)

  @index.top_fullness(stock)
}

fn openings_of(told: [Fact]) -> List<Opening> {
  claim has_every_opening(result, told)

  last = told.last() else return [Opening {}]
  starts = openings_of(told[..told.size - 1])
  ways = ways_to_tell(last)
  openings = starts.flat_map(start => ways.map(way => followed_by(start, way)))
  proof joining_misses_none(openings, starts, ways, told)
  openings
}

fn followed_by(start: Opening, way: Way) -> Opening {
  claim is_joined(result, start, way)

  counts = packed.plus(start.counts, way.counts)
  Opening { counts, fullness: start.fullness + way.fullness }
}
