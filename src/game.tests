import ./facts { Fact }
import ./sample_games { Chores, new_game, patch_for }

const inscription = "In memory of the men and women of this mill who gave their working days"

fn Game.living_patch(self) -> Patch {
  at = @plaque.cells.find_where(cell => cell.surface is :covered) else panic("there's no lichen")
  Patch { index: at / plaque.patch_width }
}

test "there's daylight for three chores in each visit" {
  var game = new_game(inscription, 1)
  for index in 0..3 { game.tend(:scrub, Patch { index }) }
  expect game.tend(:scrub, Patch { index: 3 }) fails :out_of_daylight
  game.pass_decade()
  game.tend(:scrub, Patch { index: 3 })
}

test "a chore that would change nothing is refused" {
  var game = new_game(inscription, 1)
  patch = Patch { index: 0 }
  chore = each(Chore.all)
  game.tend(chore, patch)
  expect game.tend(chore, patch) fails :already_done
  game.pass_decade()
  if chore is :water { expect game.tend(:water, patch) fails :already_covered }
}

test "there's no tending on the last visit" {
  var game = new_game(inscription, 1)
  for _ in 0..9 { game.pass_decade() }
  expect game.tend(each(Chore.all), Patch { index: 0 }) fails :no_more_visits
}

test "what's scrubbed off grows back elsewhere" (seed: Int) {
  var scrubbed = new_game(inscription, seed), left_alone = new_game(inscription, seed)
  scrubbed.tend(:scrub, scrubbed.living_patch())
  expect scrubbed.plaque.lichen_size() < left_alone.plaque.lichen_size()
  for _ in 0..2 {
    scrubbed.pass_decade()
    left_alone.pass_decade()
    expect scrubbed.plaque.lichen_size() == left_alone.plaque.lichen_size()
  }
}

test "a watering adds two cells, once" (seed: Int) {
  var watered = new_game(inscription, seed), left_alone = new_game(inscription, seed)
  watered.tend(:water, watered.plaque.patches_with(4, [:bare])[0])
  for _ in 0..2 {
    watered.pass_decade()
    left_alone.pass_decade()
    expect watered.plaque.lichen_size() == left_alone.plaque.lichen_size() + 2
  }
}

test "three waterings in 1952 are more than it can cover, so all its growth goes there" (
  seed: Int,
) {
  arrival = new_game(inscription, seed)
  dry = List
    .filled_by(18, index => Patch { index })
    .filter(patch => arrival.plaque.cells_in(patch).all(cell => cell.surface is :bare))
  watered = dry.first_items(3)
  grown = next_visit(arrival, watered.map(patch => Work { chore: :water, patch })).plaque
  expect grown.lichen_size() == 5 + 12
  expect watered.sum(patch => grown.cells_in(patch).count(cell => cell.surface is :covered)) == 12
}

test "the lichen remembers its care until a visit goes by without any" {
  var game = new_game(inscription, 1)
  expect game.full_answer(:itself) == [:untended, :speck, :you_young]
  (chore, felt) = each((Chore.scrub, Fact.scrubbed), (Chore.water, Fact.watered))
  game.tend(chore, game.living_patch())
  game.pass_decade()
  expect game.full_answer(:itself) == [felt, :speck, :you_grown]
  game.pass_decade()
  expect game.full_answer(:itself) == [:untended, :small, :you_grown]
}

test "scrubbing bare stone doesn't keep an old hurt fresh" {
  var game = new_game(inscription, 1)
  patch = game.living_patch()
  game.tend(:scrub, patch)
  game.pass_decade()

  // The patch was fenced off, so there's no lichen on it now.
  game.tend(:scrub, patch)
  game.pass_decade()
  expect game.full_answer(:itself)[0] == :untended
}

test "it sees you grow up and grow old, and feels itself spread" (seed: Int) {
  var game = new_game(inscription.repeat(3), seed)
  var you = List<Fact>(), sizes = List<Fact>()
  loop {
    [_, size, visitor] = game.full_answer(:itself) else panic("it has three facts")
    expect answers.farewell(game.visit) == [:goodbye, visitor, :will_remember]
    sizes.push(size)
    you.push(visitor)
    if game.is_last_visit() { break }
    game.pass_decade()
  }

  expect you == [Fact.you_young] + List.filled(5, Fact.you_grown) + List.filled(4, Fact.you_old)
  expect sizes
    == [:speck, :speck, :small, :small, :small, :middling, :middling, :middling, :middling, :broad]
}

type PatchIndex = Int where 0 <= it < 18
type Move = tend(Chore, PatchIndex) | wait | ask(Topic) | say_goodbye

test "it tells of the last care that it felt, if that was in this visit or the one before" (
  seed: Int,
  life: [Chores; 9],
) {
  var game = new_game(inscription, seed), felt = Fact.untended, felt_in = 0
  for visit, chores in life {
    for (chore, place) in chores {
      size_before = game.plaque.lichen_size()
      game.tend(chore, patch_for(place, game.plaque)) catch _ { continue }
      if chore is :water or game.plaque.lichen_size() < size_before {
        felt = if chore is :water { :watered } else { :scrubbed }
        felt_in = visit
      }

      expect game.full_answer(:itself)[0] == if felt_in >= visit - 1 { felt } else { :untended }
    }

    game.pass_decade()
    expect game.full_answer(:itself)[0] == if felt_in == visit { felt } else { :untended }
  }
}

fn Game.cross_off(self, reply: Reply) {
  var unused = @plaque.cells.filter(cell => cell.surface is :covered).map(cell => cell.glyph)
  for char in reply.spoken().upper_ascii().chars {
    if char is ' ' | ',' | '.' { continue }
    _ = unused.remove(unused.find("{char}") else panic("{char} is used too often"))
  }
}

test "however it's tended, each letter of a reply can be crossed off the plaque" (
  seed: Int,
  moves: List<Move>,
) {
  var game = new_game(inscription, seed)
  for move in moves {
    match move {
      :tend(chore, index) => game.tend(chore, Patch { index }) catch _ {}
      :wait => if not game.is_last_visit() { game.pass_decade() }
      :ask(topic) => game.cross_off(game.ask(topic))
      :say_goodbye => game.cross_off(game.goodbye())
    }
  }
}

fn game_at_second_visit(carved: Str) -> Game {
  var game = new_game(carved, 1)
  game.tend(:water, Patch { index: 2 })
  game.tend(:water, Patch { index: 3 })
  game.pass_decade()
  game
}

test "the first reply in words is remembered, with its visit, and no later one replaces it" {
  var game = game_at_second_visit("Rain, dirt")
  expect game.first_words is none

  :words(clauses) = game.hear(:weather) else panic("it can spell rain")
  expect game.first_words == FirstWords { clauses, visit: 1 }

  game.pass_decade()
  expect game.hear(:weather) is :words(later) and later != clauses
  expect game.first_words == FirstWords { clauses, visit: 1 }
}

test "a grunt, a silence and a goodbye aren't first words" {
  var game = game_at_second_visit("Ta ta, ow")
  expect game.hear(:weather) is :grunt(_)
  expect game.hear(:itself) is :silence(_)
  expect game.goodbye() is :words(_)
  expect game.first_words is none
}
