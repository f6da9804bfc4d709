// One life's visits to the lichen.
part proofs/decade

import random
import ./answers { Topic }
import ./history { VisitNumber }
import ./letters { occurrences }
import ./plaque {
  Cell, Chore, Patch, Plaque, Surface, cells_that_are, gain, open_cells, same_inscription,
  times_covered,
}
import ./search
import ./speech { Answer, Reply }

pub const chores_per_visit = 3
pub const growth_per_watering = 2

pub type Refusal = out_of_daylight | already_done | already_covered | no_more_visits

pub data FirstWords { clauses: List<Text>, visit: VisitNumber }

spec fn FirstWords.uses(self, letter: Int) -> Int { search.total_uses(@clauses, letter) }

pub type Game {
  pub readonly plaque: Plaque,
  pub readonly visit: VisitNumber = 0,
  pub readonly chores_left: Size = chores_per_visit,
  // The extra cells that it will gain this decade, from water and from crumbs that were scrubbed
  // off.
  pub readonly extra_growth: Size = 0,
  // The last chore that the lichen felt, in this visit and in the one before. It doesn't feel the
  // scrubbing of bare stone.
  pub readonly care_today: Chore? = none,
  pub readonly care_last_visit: Chore? = none,
  // Its earliest reply in words to a question.
  pub readonly first_words: FirstWords? = none,
  rng: random.Rng,
}

pub fn Game.new(take carved: Plaque, seed: Int) -> Game {
  claim same_inscription(old carved.cells, result.plaque.cells)
  claim plaque.only_spread(old carved.cells, result.plaque.cells)
  claim gain(old carved.cells, result.plaque.cells) == min(5, open_cells(old carved.cells))
  claim result.first_words is none

  var rng = random.new(seed)
  carved.grow(history.visits[0].vigor, edit rng)
  Game { plaque: carved, rng }
}

pub fn Game.is_last_visit(self) -> Bool { @visit == history.visit_count - 1 }

pub fn Game.full_answer(self, topic: Topic) -> Answer {
  claim answers.has_three_subjects(result)
  claim every fact in result { answers.is_about(fact.subject, topic) }

  // The weather and the town are those of this visit.
  claim if topic is :weather { result == history.visits[@visit].weather }
  claim if topic is :town { result == history.visits[@visit].town }

  answers.to_question(topic, @visit, @care_today else @care_last_visit, @plaque.lichen_size())
}

// As much of the full answer as the lichen can spell. Each answer and the goodbye come from here.
pub fn Game.say(self, answer: Answer) -> Reply {
  // No reply uses a letter more often than the lichen covers it.
  claim every letter in 0..26 {
    occurrences(result.spoken().bytes, letter) <= times_covered(@plaque.cells, letter)
  }

  claim speech.is_faithful(result, answer)
  claim speech.is_never_blank(result)

  // It has the use of every letter that it covers.
  claim speech.is_fullest(result, answer, @plaque.covered_letters())
  claim if result is :grunt(sound) {
    speech.is_longest_grunt(sound, answer, @plaque.covered_letters())
  }

  claim if result is :silence(lacking) {
    speech.is_rightly_silent(lacking, answer, @plaque.covered_letters())
  }

  speech.reply(answer, @plaque.covered_letters(), @plaque.carved_letters())
}

pub fn Game.ask(self, topic: Topic) -> Reply {
  claim result == @say(@full_answer(topic))

  @say(@full_answer(topic))
}

pub fn Game.goodbye(self) -> Reply {
  claim result == @say(answers.farewell(@visit))

  @say(answers.farewell(@visit))
}

// The reply that the player hears. Unlike `ask`, it's remembered if it's the lichen's first words.
pub fn Game.hear(edit self, topic: Topic) -> Reply {
  claim result == (old self).ask(topic)
  claim @is_same_but_for_first_words(old self)

  // The first answer in words is kept with its visit, and nothing else is.
  claim if old @first_words is none and result is :words(clauses) {
    @first_words is some(first) and first.clauses == clauses and first.visit == @visit
  } else {
    @first_words == old @first_words
  }

  reply = @ask(topic)
  if @first_words is none and reply is :words(clauses) {
    @first_words = FirstWords { clauses, visit: @visit }
  }

  reply
}

// This is a reply like any other, so it can't use letters that have been scrubbed off since. It's
// word for word or not at all.
pub fn Game.say_again(self, first: FirstWords) -> Reply {
  claim every letter in 0..26 {
    occurrences(result.spoken().bytes, letter) <= times_covered(@plaque.cells, letter)
  }

  // It says them whenever it can, and otherwise lacks exactly the letters that are missing.
  claim if every letter in 0..26 { first.uses(letter) <= times_covered(@plaque.cells, letter) } {
    result is :words(clauses) and clauses == first.clauses
  } else {
    result is :silence(missing) and every letter in 0..26 {
      missing.counts[letter] == max(first.uses(letter) - times_covered(@plaque.cells, letter), 0)
    }
  }

  words = Reply.words(first.clauses)
  lacking = @plaque.covered_letters().lacking_for(words.spoken())
  if lacking.total() == 0 { words } else { :silence(lacking) }
}

// Only losing letters can keep it from saying an answer again.
pub proof fn kept_letters_are_enough(
  earlier: Game,
  later: Game,
  answer: Answer,
  first: FirstWords,
) {
  require every letter in 0..26 {
    times_covered(later.plaque.cells, letter) >= times_covered(earlier.plaque.cells, letter)
  }

  claim if earlier.say(answer) returns :words(clauses) and clauses == first.clauses {
    if later.say_again(first) returns reply { reply == :words(clauses) }
  }
}

// Everything but the first words is the same, including the dice for the lichen's growth.
pub spec fn Game.is_same_but_for_first_words(self, before: Game) -> Bool {
  identical(self, Game { ..before, first_words: @first_words })
}

// A lichen that covered the lacking letters as well would not be silent. The facts change from
// visit to visit, so this is about the same full answer.
pub proof fn lacking_letters_are_enough(silent: Game, grown: Game, answer: Answer) {
  claim if silent.say(answer) returns :silence(lacking) {
    if every letter in 0..26 {
      times_covered(grown.plaque.cells, letter)
        >= times_covered(silent.plaque.cells, letter) + lacking.counts[letter]
    } {
      if grown.say(answer) returns reply { reply is not :silence(_) }
    }
  }

  if silent.say(answer) returns :silence(lacking) {
    speech.speaks_with_what_it_lacked(
      lacking,
      answer,
      silent.plaque.covered_letters(),
      grown.plaque.covered_letters(),
    )
  }
}

fn Game.refusal(self, chore: Chore, patch: Patch) -> Refusal? {
  if @is_last_visit() { return :no_more_visits }
  if @chores_left == 0 { return :out_of_daylight }

  cells = @plaque.cells_in(patch)
  match chore {
    :water if cells.all(cell => cell.surface is :covered) => :already_covered
    :water if cells.all(cell => cell.surface is :covered | :damp) => :already_done
    :scrub if cells.all(cell => cell.surface is :scoured) => :already_done
    else => none
  }
}

pub spec fn after_chore(chore: Chore, surface: Surface) -> Surface {
  match chore {
    :water => if surface is :covered { :covered } else { :damp }
    :scrub => :scoured
  }
}

pub fn Game.tend(edit self, chore: Chore, patch: Patch) {
  claim if fails { identical(self, old self) }
  claim @first_words == old @first_words
  claim same_inscription(old @plaque.cells, @plaque.cells)

  // The lichen loses only what's scrubbed.
  claim every at, before in old @plaque.cells {
    is_scrubbed = chore is :scrub and patch.holds(at)
    if before.surface is :covered and not is_scrubbed { @plaque.cells[at].surface is :covered }
  }

  // Watering wets the patch's open stone, scrubbing clears and fences it, and nothing else changes.
  claim if succeeds {
    every at, before in old @plaque.cells {
      @plaque.cells[at].surface
        == if patch.holds(at) { after_chore(chore, before.surface) } else { before.surface }
    }
  }

  claim cells_that_are(@plaque.cells, :damp)
    <= cells_that_are(old @plaque.cells, :damp) + if chore is :water { 5 } else { 0 }

  // A chore is refused only if it's too late for it, or it would change nothing.
  claim succeeds
    == (old @visit < 9 and old @chores_left > 0 and any at, before in old @plaque.cells {
      patch.holds(at) and after_chore(chore, before.surface) != before.surface
    })

  // It takes one chore's daylight. A watering adds two cells, and what's scrubbed off grows back.
  claim if succeeds {
    lost = -gain(old @plaque.cells, @plaque.cells)
    @visit == old @visit
      and @chores_left == old @chores_left - 1
      and @extra_growth == old @extra_growth + if chore is :water { 2 } else { lost }
  }

  claim if succeeds and chore is :water { @care_today is some(:water) }

  if @refusal(chore, patch) is some(reason) { fail reason }
  @chores_left -= 1
  match chore {
    :water => {
      @plaque.water(patch)
      @extra_growth += growth_per_watering
      @care_today = :water
    }
    :scrub => {
      loosened = @plaque.cells_in(patch).count(cell => cell.surface is :covered)
      @plaque.scrub(patch)
      @extra_growth += loosened
      if loosened > 0 { @care_today = :scrub }
    }
  }
}

// How many cells the lichen will gain by the next visit, if there's room.
pub spec fn Game.coming_growth(self) -> Int {
  if @is_last_visit() { 0 } else { history.visits[@visit + 1].vigor + @extra_growth }
}

pub fn Game.pass_decade(edit self) {
  require not @is_last_visit()

  claim @visit == old @visit + 1 and @chores_left == 3 and @extra_growth == 0
  claim @first_words == old @first_words
  claim same_inscription(old @plaque.cells, @plaque.cells)

  // The lichen keeps what it has, and stays off what was scrubbed.
  claim every at, before in old @plaque.cells {
    if before.surface is :covered { @plaque.cells[at].surface is :covered }
  }

  claim every at, before in old @plaque.cells {
    if before.surface is :scoured { @plaque.cells[at].surface is :bare }
  }

  // It takes all that was watered, or else nothing that wasn't.
  claim every at, before in old @plaque.cells {
    if before.surface is :damp { @plaque.cells[at].surface is :covered }
  }
    or every at, before in old @plaque.cells {
      if before.surface is :bare { @plaque.cells[at].surface is :bare }
    }

  // It does grow, by at least six cells if there's room, and takes all that was watered if it can.
  spec room = open_cells(old @plaque.cells)
  claim gain(old @plaque.cells, @plaque.cells) == min((old self).coming_growth(), room)
  claim gain(old @plaque.cells, @plaque.cells) >= min(6, room)
  claim if cells_that_are(old @plaque.cells, :damp) <= (old self).coming_growth() {
    every at, before in old @plaque.cells {
      if before.surface is :damp { @plaque.cells[at].surface is :covered }
    }
  }

  // No watering or fence lasts into the next decade.
  claim every cell in @plaque.cells { cell.surface is :bare | :covered }

  @visit += 1
  @plaque.grow(history.visits[@visit].vigor + @extra_growth, edit @rng)
  @plaque.dry_out()
  @care_last_visit = @care_today.take()
  @chores_left = chores_per_visit
  @extra_growth = 0
}
