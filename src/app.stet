// The program's state, and what the user can do to it. This module knows nothing about the screen.
import random { Rng }
import ./face { Face }
import ./heredity { Mutation }
import ./litter { Litter, Slot, litter_size }

pub data Generation { litter: Litter, is_favorite: [Bool; litter_size] = [false; litter_size] }

pub fn Generation.favorites(self) -> List<Face> {
  var chosen = List<Face>()
  for slot in 0..litter_size {
    if @is_favorite[slot] { chosen.push(@litter.faces[slot]) }
  }

  chosen
}

// `history` has every generation whole, so going back never has to breed anything again. It goes on
// past `at`, the one on the screen, after the user has stepped back.
pub type App {
  history: List<Generation>,
  pub readonly at: Size = 0,
  pub mutation: Mutation = :lively,
  rng: Rng,
}
  claim @at < @history.size

pub fn App.new(seed: u64) -> App {
  var rng = random.new(seed)
  first = Generation { litter: litter.strangers(edit rng) }
  App { history: [first], rng }
}

pub fn App.current(self) -> read Generation { @history[@at] }

pub fn App.toggle_favorite(edit self, slot: Slot) {
  @history[@at].is_favorite[slot] = not @history[@at].is_favorite[slot]
}

// Returns false if there's no favorite to breed from. The children replace any generations that the
// user had stepped back from.
pub fn App.breed(edit self) -> Bool {
  favorites = @current().favorites()
  if favorites.is_empty() { return false }
  children = litter.breed(favorites, @mutation, edit @rng)
  @history.truncate(@at + 1)
  @history.push(Generation { litter: children })
  @at += 1
  true
}

// Returns false at the first generation.
pub fn App.step_back(edit self) -> Bool {
  if @at == 0 { return false }
  @at -= 1
  true
}

// Returns false at the newest generation.
pub fn App.step_forward(edit self) -> Bool {
  if @at + 1 == @history.size { return false }
  @at += 1
  true
}
