// The program's state, and what the user can do to it. This module knows nothing about the screen.
import random { Rng }
import ./face { Face }
import ./heredity { Mutation, takes_after }
import ./litter { Litter, Slot, litter_size }

pub data Generation { litter: Litter, is_favorite: [Bool; litter_size] = [false; litter_size] }

pub fn Generation.favorites(self) -> List<Face> {
  claim every slot in 0..litter_size { @is_favorite[slot] == result.has(@litter.faces[slot]) }
  claim every face in result { @litter.faces.has(face) }

  var chosen = List<Face>()
  for slot in 0..litter_size {
    if @is_favorite[slot] { chosen.push(@litter.faces[slot]) }
  }

  chosen
}

// `history` has every generation whole, so going back never has to breed anything again. It goes on
// past `at`, the one on the screen, after the user has stepped back.
pub type App {
  history: List<Generation>,
  pub readonly at: Size = 0,
  pub mutation: Mutation = :lively,
  rng: Rng,
}
  claim @at < @history.size

// This and `breed` use no port, such as the clock or Random, so the seed decides every face.
pub fn App.new(seed: u64) -> App uses nothing {
  var rng = random.new(seed)
  first = Generation { litter: litter.strangers(edit rng) }
  App { history: [first], rng }
}

pub fn App.current(self) -> read Generation { @history[@at] }

pub fn App.toggle_favorite(edit self, slot: Slot) {
  // Marking a face changes no face, in any generation.
  claim @at == old @at and @history.size == (old @history).size
  claim every i, generation in @history { generation.litter == (old @history)[i].litter }

  @history[@at].is_favorite[slot] = not @history[@at].is_favorite[slot]
}

// Returns false if there's no favorite to breed from. The children replace any generations that the
// user had stepped back from.
pub fn App.breed(edit self) -> Bool uses nothing {
  claim result == (old self).current().is_favorite.has(true)
  claim if not result { identical(self, old self) }

  // The parents and all their ancestors are kept as they were, one step back.
  claim if result {
    @at == old @at + 1 and @history[..@at] == (old @history)[..@at]
  }

  // It's the faces that were marked, and all of them, that the children take after.
  claim if result {
    every parent in (old self).current().favorites() {
      any child in @current().litter.faces { takes_after(child, parent) }
    }
  }

  claim if result {
    every child in @current().litter.faces {
      any parent in (old self).current().favorites() { takes_after(child, parent) }
    }
  }

  favorites = @current().favorites()
  if favorites.is_empty() { return false }
  children = litter.breed(favorites, @mutation, edit @rng)
  @history.truncate(@at + 1)
  @history.push(Generation { litter: children })
  @at += 1
  true
}

// Returns false at the first generation.
pub fn App.step_back(edit self) -> Bool {
  claim result == (old @at > 0)
  claim @history == old @history and @at == if result { old @at - 1 } else { old @at }

  if @at == 0 { return false }
  @at -= 1
  true
}

// Returns false at the newest generation.
pub fn App.step_forward(edit self) -> Bool {
  claim result == (old @at + 1 < @history.size)
  claim @history == old @history and @at == if result { old @at + 1 } else { old @at }

  if @at + 1 == @history.size { return false }
  @at += 1
  true
}
