// The program's state, and what the user can do to it. This module knows nothing about the screen.
import random { Rng }
import ./face { Face }
import ./heredity { Mutation, has_trademark, stays_near, surprise_count, takes_after }
import ./litter { Litter, Slot, are_strangers, litter_size }

pub data Generation { litter: Litter, is_favorite: [Bool; litter_size] = [false; litter_size] }

pub fn Generation.favorites(self) -> List<Face> {
  claim every slot in 0..litter_size { @is_favorite[slot] == result.has(@litter.faces[slot]) }
  claim every face in result { @litter.faces.has(face) }

  // A favorite that was listed twice would seem to have no feature of its own.
  claim result.all_distinct(face => face.styles)

  var chosen = List<Face>()
  for slot in 0..litter_size {
    if @is_favorite[slot] { chosen.push(@litter.faces[slot]) }
  }

  chosen
}

// `history` has every generation whole, so going back never has to breed anything again. It goes on
// past `at`, the one on the screen, after the user has stepped back.
pub type App {
  pub readonly history: List<Generation>,
  pub readonly at: Size = 0,
  pub mutation: Mutation = :lively,
  rng: Rng,
}
  claim @at < @history.size

  claim every method { keeps_litters(old @history, @history) }

// Every litter is still there, in the same place and with the same nine faces.
pub spec fn keeps_litters(before: [Generation], after: [Generation]) -> Bool {
  before.size <= after.size
    and every i, generation in before { after[i].litter == generation.litter }
}

// This and `breed` use no port, such as the clock or Random, so the seed decides every face.
pub fn App.new(seed: u64) -> App uses nothing {
  claim result.at == 0 and result.history.size == 1 and not result.current().is_favorite.has(true)
  claim are_strangers(result.current().litter.faces)

  var rng = random.new(seed)
  first = Generation { litter: litter.strangers(edit rng) }
  App { history: [first], rng }
}

pub fn App.current(self) -> read Generation { @history[@at] }

pub fn App.toggle_favorite(edit self, slot: Slot) {
  // Marking a face changes no face, in any generation.
  claim @at == old @at and @history.size == (old @history).size
  claim every i, generation in @history { generation.litter == (old @history)[i].litter }

  // Just that one mark changes.
  claim every i, generation in @history {
    every other in 0..litter_size {
      (generation.is_favorite[other] != (old @history)[i].is_favorite[other])
        == (i == @at and other == slot)
    }
  }

  @history[@at].is_favorite[slot] = not @history[@at].is_favorite[slot]
}

// Returns false if there's no favorite to breed from. The children replace any generations that the
// user had stepped back from.
pub fn App.breed(edit self) -> Bool uses nothing {
  claim never panics
  claim result == (old self).current().is_favorite.has(true)
  claim if not result { identical(self, old self) }
  claim @mutation == old @mutation

  // The parents and all their ancestors are kept as they were, one step back.
  claim if result {
    @at == old @at + 1 and @history[..@at] == (old @history)[..@at]
  }

  claim if result { @history[@at - 1] == (old self).current() }

  // The children are the newest generation, and start unmarked.
  claim if result {
    @history.size == @at + 1 and not @current().is_favorite.has(true)
  }

  // Each face that was marked has a child of its own, which shows what sets that face apart.
  spec parents = (old self).current().favorites()
  claim if result {
    every slot, parent in parents {
      takes_after(@current().litter.faces[slot], parent)
        and has_trademark(@current().litter.faces[slot], parent, parents)
    }
  }

  // Each child takes after a face that was marked, and has at most three surprises.
  claim if result {
    every child in @current().litter.faces {
      surprise_count(child, parents) <= 3 and any parent in parents { takes_after(child, parent) }
    }
  }

  claim if result and @mutation is :tame {
    every child in @current().litter.faces { stays_near(child, parents, 1) }
  }

  favorites = @current().favorites()
  if favorites.is_empty() { return false }
  children = litter.breed(favorites, @mutation, edit @rng)
  @history.truncate(@at + 1)
  @history.push(Generation { litter: children })
  @at += 1
  true
}

// Returns false at the first generation.
pub fn App.step_back(edit self) -> Bool {
  claim result == (old @at > 0)
  claim @history == old @history and @at == if result { old @at - 1 } else { old @at }
  claim if result { @current() == (old @history)[old @at - 1] }
  claim @mutation == old @mutation

  if @at == 0 { return false }
  @at -= 1
  true
}

// Returns false at the newest generation.
pub fn App.step_forward(edit self) -> Bool {
  claim result == (old @at + 1 < @history.size)
  claim @history == old @history and @at == if result { old @at + 1 } else { old @at }
  claim if result { @current() == (old @history)[old @at + 1] }
  claim @mutation == old @mutation

  if @at + 1 == @history.size { return false }
  @at += 1
  true
}
