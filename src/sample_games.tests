// Games that are partway through a visit, for tests to generate.
import ./game { Chore, Game, Topic }
import ./plaque { Patch, Plaque }

pub const topics: [Topic; 3] = [:weather, :town, :itself]

pub fn new_game(inscription: Str, seed: Int) -> Game {
  Game.new(Plaque.carve(inscription) else panic("it has letters"), seed)
}

pub type Chores = List<(Chore, u8)> where it.size <= 3
pub type Waits = Int where 0 <= it <= 8
pub data Past { seed: u16, waits: Waits, chores: [Chores; 9] }

// There's always a next visit.
pub fn Past.played_on(self, inscription: Str) -> Game {
  var state = new_game(inscription, @seed)
  for visit in 0..=@waits {
    if visit > 0 { state.pass_decade() }
    for (chore, place) in @chores[visit] {
      patch = Patch { index: Int(place) % (state.plaque.last_patch().index + 1) }
      state.tend(chore, patch) catch _ {}
    }
  }

  state
}
