// Follows a forecast through to the next visit. The game never runs this code, which is here
// because a claim can't call Game.pass_decade itself.
part of forecast

import ../plaque { Cell, Surface, same_inscription, times_on }

pub data Arrival { later: Game, foretold: Reply, heard: Reply }

// `today` is any game, so it may have had the waterings behind a forecast, in play or on a copy.
pub fn arrive(today: Game, topic: Topic) -> Arrival {
  require not today.is_last_visit()

  claim result.later.full_answer(topic) == Outlook.of(today).full_answer(topic)
  claim every letter in 0..26 {
    times_on(result.later.plaque.cells, :covered, letter)
      >= Outlook.of(today).sure_letters().counts[letter]
  }

  claim fullness_of(result.heard) >= fullness_of(result.foretold)

  var later = today
  later.pass_decade()

  proof keeps_and_gains(today.plaque.cells, later.plaque.cells)
  foretold = Outlook.of(today).reply(topic)
  heard = later.ask(topic)
  proof speech.fewer_letters_say_no_more(
    later.full_answer(topic),
    Outlook.of(today).sure_letters(),
    later.plaque.covered_letters(),
    fullness_of(heard),
  )
  Arrival { later, foretold, heard }
}

spec fn covers_all(before: [Cell], after: [Cell], surface: Surface) -> Bool {
  before.size == after.size and every at, cell in before {
    if cell.surface == surface { after[at].surface is :covered }
  }
}

proof fn keeps_and_gains(before: [Cell], after: [Cell]) {
  require same_inscription(before, after), covers_all(before, after, :covered)

  claim every letter in 0..26 {
    times_on(after, :covered, letter) >= times_on(before, :covered, letter)
  }

  claim if covers_all(before, after, :damp) {
    every letter in 0..26 {
      times_on(after, :covered, letter)
        >= times_on(before, :covered, letter) + times_on(before, :damp, letter)
    }
  }

  if not before.is_empty() {
    keeps_and_gains(before[..before.size - 1], after[..after.size - 1])
  }
}
