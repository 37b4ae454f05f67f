// The program's state, and what the user can do to it. This module knows nothing about the screen.
import random { Rng }
import ./face { Face }
import ./heredity { Mutation }
import ./litter { Litter, Slot, litter_size }

pub data Generation { litter: Litter, is_favorite: [Bool; litter_size] = [false; litter_size] }

pub fn Generation.favorites(self) -> List<Face> {
  var chosen = List<Face>()
  for slot in 0..litter_size {
    if @is_favorite[slot] { chosen.push(@litter.faces[slot]) }
  }

  chosen
}

pub type App { pub readonly current: Generation, pub mutation: Mutation = :lively, rng: Rng }

pub fn App.new(seed: u64) -> App {
  var rng = random.new(seed)
  first = Generation { litter: litter.strangers(edit rng) }
  App { current: first, rng }
}

pub fn App.toggle_favorite(edit self, slot: Slot) {
  @current.is_favorite[slot] = not @current.is_favorite[slot]
}

// Returns false if there's no favorite to breed from.
pub fn App.breed(edit self) -> Bool {
  favorites = @current.favorites()
  if favorites.is_empty() { return false }
  @current = Generation { litter: litter.breed(favorites, @mutation, edit @rng) }
  true
}
