// Tells quickly whether some letters could make a reply fuller than a given one. A plan asks that
// of nearly 300,000 stocks of letters, and there's no time to work out a reply for each.
import ./facts { Fact, Feeling }
import ./letters { Letters }
import ./phrasebook
import ./search
import ./speech { Answer }

// A count for each letter, padded to fill a vector. No lichen grows to more than 177 cells.
type Counts = [u8; 32]

// A way to say something, whose letters the build has already counted.
data Way { counts: Counts, fullness: Size }

const ways_by_fact: List<List<Way>> = Fact.all.map(fact => ways_of(speech.ways_to_tell(fact)))

const grunts_by_feeling: List<List<Way>> =
  Feeling.all.map(feeling => ways_of(phrasebook.grunts(feeling)))

fn ways_of(texts: [Text]) -> List<Way> {
  texts.map(text => Way { counts: packed(Letters.in_text(text)), fullness: search.fullness(text) })
}

pub fn might_beat(answer: Answer, covered: Letters, to_beat: Int) -> Bool {
  stock = packed(covered)
  if to_beat < speech.grunt_fullness {
    grunts = grunts_by_feeling[Int(answer[0].feeling)]
    if grunts.any(grunt => has_all(stock, grunt.counts)) { return true }
  }

  words_might_beat(answer, stock, to_beat)
}

simd fn words_might_beat(told: [Fact], stock: Counts, to_beat: Int) -> Bool {
  last = told.last() else return to_beat < 0
  earlier = told[..told.size - 1]

  // The earlier facts can't do better than each would with the whole stock to itself.
  ceiling = earlier.sum(fact => fullest_alone(fact, stock))
  for way in ways_by_fact[Int(last)] {
    if ceiling + way.fullness <= to_beat { break }
    if has_all(stock, way.counts)
        and words_might_beat(earlier, minus(stock, way.counts), to_beat - way.fullness) {
      return true
    }
  }

  false
}

inline fn fullest_alone(fact: Fact, stock: Counts) -> Size {
  for way in ways_by_fact[Int(fact)] {
    if has_all(stock, way.counts) { return way.fullness }
  }

  panic("saying nothing takes no letters")
}

fn packed(stock: Letters) -> Counts {
  var counts: Counts = [0; 32]
  for letter in 0..26 { counts[letter] = u8(stock.counts[letter]) }
  counts
}

// A plan spends most of its time here. With a bit for each letter, it's one vector compare.
inline fn has_all(stock: Counts, wanted: Counts) -> Bool {
  var lacking: u32 = 0
  for at in 0..32 {
    lacking |= if wanted[at] > stock[at] { u32(1) << at } else { 0 }
  }

  lacking == 0
}

inline fn minus(stock: Counts, used: Counts) -> Counts {
  var left = stock
  for at in 0..32 { left[at] -= used[at] }
  left
}
