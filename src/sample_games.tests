// The plaques and games that tests share.
import ./game { Game }
import ./plaque { Chore, Patch, Plaque }

pub fn new_plaque(inscription: Str) -> Plaque {
  Plaque.carve(inscription) else panic("it has letters")
}

pub fn new_game(inscription: Str, seed: Int) -> Game { Game.new(new_plaque(inscription), seed) }

// What's tried in one visit, which may be a chore more than there's daylight for. Each number
// stands for a patch, by `patch_for`.
pub type Chores = List<(Chore, u8)> where it.size <= 4

pub fn patch_for(place: u8, stone: Plaque) -> Patch {
  Patch { index: Int(place) % (stone.last_patch().index + 1) }
}

// A game that's partway through a visit, for tests to generate.
pub data Past { seed: u16, waits: Waits, chores: [Chores; 9] }
pub type Waits = Int where 0 <= it <= 8

// There's always a next visit.
pub fn Past.played_on(self, inscription: Str) -> Game {
  var state = new_game(inscription, @seed)
  for visit in 0..=@waits {
    if visit > 0 { state.pass_decade() }
    for (chore, place) in @chores[visit] {
      state.tend(chore, patch_for(place, state.plaque)) catch _ {}
    }
  }

  state
}
