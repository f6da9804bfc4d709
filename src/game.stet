// One life's visits to the lichen, a decade apart. What happens within a visit is in game/.
//
// Claims here and in other modules spell out the rules' numbers on purpose, such as 9 for the last
// visit, 3 chores, 5 cells to a patch and 2 for a watering. If they used the code's constants, a
// slip in one would change the claim too. This way it breaks a proof.
part game/replies, game/first_words, game/chores, proofs/decade, proofs/replying

import random
import ./answers { Topic }
import ./history { VisitNumber }
import ./letters { occurrences }
import ./plaque {
  Cell, Chore, Patch, Plaque, Surface, cells_that_are, count_cells, gain, open_cells,
  same_inscription, times_on,
}
import ./search
import ./speech { Answer, Reply }

pub type Game {
  pub readonly plaque: Plaque,
  pub readonly visit: VisitNumber = 0,
  pub readonly chores_left: Size = chores_per_visit,
  // The extra cells that it will gain this decade, from water and from crumbs that were scrubbed
  // off.
  pub readonly extra_growth: Size = 0,
  // The last chore that the lichen felt, in this visit and in the one before. It doesn't feel the
  // scrubbing of bare stone.
  pub readonly care_today: Chore? = none,
  pub readonly care_last_visit: Chore? = none,
  // Its earliest reply in words to a question.
  pub readonly first_words: FirstWords? = none,
  rng: random.Rng,
}

pub fn Game.new(take carved: Plaque, seed: Int) -> Game {
  claim same_inscription(old carved.cells, result.plaque.cells)
  claim plaque.only_spread(old carved.cells, result.plaque.cells)
  claim gain(old carved.cells, result.plaque.cells) == min(5, open_cells(old carved.cells))
  claim result.first_words is none

  var rng = random.new(seed)
  carved.grow(history.visits[0].vigor, edit rng)
  Game { plaque: carved, rng }
}

pub fn Game.is_last_visit(self) -> Bool { @visit == history.visit_count - 1 }

pub fn Game.pass_decade(edit self) {
  require not @is_last_visit()

  claim @visit == old @visit + 1 and @chores_left == 3 and @extra_growth == 0
  claim @first_words == old @first_words
  claim same_inscription(old @plaque.cells, @plaque.cells)

  // The lichen keeps what it has, and stays off what was scrubbed.
  claim every at, before in old @plaque.cells {
    if before.surface is :covered { @plaque.cells[at].surface is :covered }
  }

  claim every at, before in old @plaque.cells {
    if before.surface is :scoured { @plaque.cells[at].surface is :bare }
  }

  // It takes all that was watered, or else nothing that wasn't.
  claim every at, before in old @plaque.cells {
    if before.surface is :damp { @plaque.cells[at].surface is :covered }
  }
    or every at, before in old @plaque.cells {
      if before.surface is :bare { @plaque.cells[at].surface is :bare }
    }

  // It does grow, by at least six cells if there's room, and takes all that was watered if it can.
  spec room = open_cells(old @plaque.cells)
  claim gain(old @plaque.cells, @plaque.cells) == min((old self).coming_growth(), room)
  claim gain(old @plaque.cells, @plaque.cells) >= min(6, room)
  claim if cells_that_are(old @plaque.cells, :damp) <= (old self).coming_growth() {
    every at, before in old @plaque.cells {
      if before.surface is :damp { @plaque.cells[at].surface is :covered }
    }
  }

  // No watering or fence lasts into the next decade.
  claim every cell in @plaque.cells { cell.surface is :bare | :covered }

  @visit += 1
  @plaque.grow(history.visits[@visit].vigor + @extra_growth, edit @rng)
  @plaque.dry_out()
  @care_last_visit = @care_today.take()
  @chores_left = chores_per_visit
  @extra_growth = 0
}

// How many cells the lichen will gain by the next visit, if there's room.
pub spec fn Game.coming_growth(self) -> Int {
  if @is_last_visit() { 0 } else { history.visits[@visit + 1].vigor + @extra_growth }
}
