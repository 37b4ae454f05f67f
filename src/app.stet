// The program's state, and what the user can do to it. This module knows nothing about the screen.
import random { Rng }
import ./face { Face }
import ./gallery { Gallery, Place, place_count }
import ./heredity { Mutation, has_trademark, stays_near, surprise_count, takes_after }
import ./litter { Litter, Slot, are_strangers, litter_size }

// One litter, with the stars that choose the parents of any that are bred from it.
pub data Nine {
  litter: Litter,
  stars: [Bool; litter_size] = [false; litter_size],
  kept_stars: [Bool; place_count] = [false; place_count],
}

pub fn Nine.kept_star_count(self) -> Int { @kept_stars.count(is_starred => is_starred) }

pub fn Nine.starred_faces(self) -> List<Face> {
  claim every slot in 0..litter_size { @stars[slot] == result.has(@litter.faces[slot]) }
  claim every face in result { @litter.faces.has(face) }
  claim result.size <= litter_size

  // A parent that was listed twice would seem to have no feature of its own.
  claim result.all_distinct(face => face.styles)

  var chosen = List<Face>()
  for slot in 0..litter_size {
    if @stars[slot] { chosen.push(@litter.faces[slot]) }
  }

  chosen
}

// A nine in the family tree. The links are positions in App's `history`.
pub data Node {
  nine: Nine,
  parent: Size? = none,     // the nine that it was bred from
  depth: Size = 0,          // how far it is from the first nine
  last_seen: Size? = none,  // which of the litters bred from it was on the screen last
}

// `history` has every litter whole, in the order of birth, so moving about never has to breed
// anything again. `at` is the one on the screen. `gallery` is as this run last found it.
pub type App {
  pub readonly history: List<Node>,
  pub readonly at: Size = 0,
  pub readonly gallery: Gallery = Gallery.empty(),
  pub mutation: Mutation = :lively,
  rng: Rng,
}
  claim @at < @history.size

  // Every litter descends from the first nine.
  claim every i, node in @history {
    node.depth <= i and match node.parent {
      some(parent) => parent < i and node.depth == @history[parent].depth + 1
      none => i == 0
    }
  }

  // Any nine that have children remember one of their own litters, and no others remember any.
  claim every node in @history {
    if node.parent is some(parent) { @history[parent].last_seen is not none }
  }

  claim every i, node in @history {
    if node.last_seen is some(child) { child < @history.size and @history[child].parent == i }
  }

  // The litter on the screen is the one that its parents remember.
  claim if @history[@at].parent is some(parent) { @history[parent].last_seen == @at }

  // No star waits at an empty place for the next face.
  claim every node in @history {
    every place in 0..place_count {
      if node.nine.kept_stars[place] { @gallery.places[place] is not none }
    }
  }

  claim every method { keeps_litters(old @history, @history) }

// Every litter is still there, at the same position and with the same nine faces.
pub spec fn keeps_litters(before: [Node], after: [Node]) -> Bool {
  before.size <= after.size and every i, node in before {
    after[i].nine.litter == node.nine.litter and after[i].parent == node.parent
  }
}

// The litter at `seen` has come on the screen. Its parents now remember it, and nothing else about
// any litter has changed, not even a star.
spec fn only_notes_visit(before: [Node], after: [Node], seen: Size) -> Bool {
  before.size <= after.size and seen < after.size and every i, node in before {
    after[i] == if after[seen].parent == i { Node { ..node, last_seen: seen } } else { node }
  }
}

// This and `breed` use no port, such as the clock or Random, so the seed decides every face.
pub fn App.new(seed: u64) -> App uses nothing {
  claim result.at == 0 and result.history.size == 1 and not result.current().stars.has(true)
  claim not result.current().kept_stars.has(true)
  claim are_strangers(result.current().litter.faces)

  var rng = random.new(seed)
  first = Nine { litter: litter.strangers(edit rng) }
  App { history: [Node { nine: first }], rng }
}

pub fn App.current(self) -> read Nine { @history[@at].nine }

pub fn App.generation_number(self) -> Int { @history[@at].depth + 1 }

pub fn App.toggle_star(edit self, slot: Slot) {
  // Starring a face changes no face in any litter, and nothing about where a move goes.
  claim @at == old @at and @history.size == (old @history).size
  claim every i, node in @history {
    node.nine.litter == (old @history)[i].nine.litter
      and node.last_seen == (old @history)[i].last_seen
      and node.nine.kept_stars == (old @history)[i].nine.kept_stars
  }

  // Just that one star changes.
  claim every i, node in @history {
    every other in 0..litter_size {
      (node.nine.stars[other] != (old @history)[i].nine.stars[other])
        == (i == @at and other == slot)
    }
  }

  edit stars = @history[@at].nine.stars
  stars[slot] = not stars[slot]
}

// Nothing about any litter has changed, apart from which kept faces are starred for it.
pub spec fn differ_only_in_kept_stars(before: [Node], after: [Node]) -> Bool {
  before.size == after.size and every i, node in before {
    after[i] == Node { ..node, nine: Nine { ..node.nine, kept_stars: after[i].nine.kept_stars } }
  }
}

// Stars or unstars a kept face for the current nine. Returns false if that place is empty.
pub fn App.toggle_kept_star(edit self, place: Place) -> Bool {
  claim result == (@gallery.places[place] is not none)
  claim identical(self, App { ..old self, history: @history })
  claim differ_only_in_kept_stars(old @history, @history)

  // Just that one star changes.
  claim every i, node in @history {
    every other in 0..place_count {
      (node.nine.kept_stars[other] != (old @history)[i].nine.kept_stars[other])
        == (result and i == @at and other == place)
    }
  }

  if @gallery.places[place] is none { return false }
  edit stars = @history[@at].nine.kept_stars
  stars[place] = not stars[place]
  true
}

// Takes note of what the gallery holds now, after any number of keeps and drops by any run.
pub fn App.see_gallery(edit self, now: Gallery) {
  claim identical(self, App { ..old self, gallery: now, history: @history })
  claim differ_only_in_kept_stars(old @history, @history)

  // In every nine, a star stays just if the very same keeper is still in its place.
  claim every i, node in @history {
    every place in 0..place_count {
      node.nine.kept_stars[place]
        == ((old @history)[i].nine.kept_stars[place]
          and now.places[place] == (old @gallery).places[place])
    }
  }

  for edit node in @history {
    node.nine.kept_stars = lasting_stars(node.nine.kept_stars, @gallery, now)
  }

  @gallery = now
}

fn lasting_stars(stars: [Bool; place_count], was: Gallery, now: Gallery) -> [Bool; place_count] {
  claim every place in 0..place_count {
    result[place] == (stars[place] and now.places[place] == was.places[place])
  }

  var lasting = stars
  for place in 0..place_count {
    lasting[place] = stars[place] and now.places[place] == was.places[place]
  }

  lasting
}

// The face that's starred for the current nine at this place in the gallery, if there is one.
pub spec fn App.starred_keeper(self, place: Place) -> Face? {
  if @current().kept_stars[place] { @gallery.places[place]?.face } else { none }
}

// The current nine's own starred faces, and then the kept faces that are starred for it.
pub fn App.parents(self) -> List<Face> {
  // Each starred face is there. A kept one may give way to one with the same eight features.
  spec own = @current().starred_faces()
  claim own.size <= result.size and result[..own.size] == own
  claim every place in 0..place_count {
    if @starred_keeper(place) is some(kept) {
      any parent in result { parent.styles == kept.styles }
    }
  }

  // No other face is, and none counts twice.
  claim every parent in result {
    own.has(parent) or any place in 0..place_count { @starred_keeper(place) == parent }
  }

  claim result.all_distinct(face => face.styles)

  // With no kept face starred, the gallery has no say.
  claim if not @current().kept_stars.has(true) { result == own }

  var chosen = @current().starred_faces()
  for place in 0..place_count {
    if @current().kept_stars[place] {
      kept = @gallery.places[place]?.face else panic("an empty place has a star")
      if chosen.all(parent => parent.styles != kept.styles) { chosen.push(kept) }
    }
  }

  chosen
}

// Adds a litter and shows it. Returns false if there's no parent, or more than nine.
pub fn App.breed(edit self) -> Bool uses nothing {
  claim never panics
  spec parents = (old self).parents()
  claim result == (1 <= parents.size <= 9)
  claim if not (old self).current().kept_stars.has(true) {
    result == (old self).current().stars.has(true)
  }

  claim if not result { identical(self, old self) }
  claim @mutation == old @mutation and @gallery == old @gallery

  // Every earlier litter is kept as it was, and the parents are one step back.
  claim if result {
    only_notes_visit(old @history, @history, @at) and @history[@at].parent == old @at
  }

  // The children are the one new litter, and start unstarred.
  claim if result {
    @at == (old @history).size
      and @history.size == @at + 1
      and not @current().stars.has(true)
      and not @current().kept_stars.has(true)
  }

  // Each face that was starred has a child of its own, which shows what sets that face apart.
  claim if result {
    every slot, parent in parents {
      takes_after(@current().litter.faces[slot], parent)
        and has_trademark(@current().litter.faces[slot], parent, parents)
    }
  }

  // Each child takes after a face that was starred, and has at most three surprises.
  claim if result {
    every child in @current().litter.faces {
      surprise_count(child, parents) <= 3 and any parent in parents { takes_after(child, parent) }
    }
  }

  claim if result and @mutation is :tame {
    every child in @current().litter.faces { stays_near(child, parents, 1) }
  }

  chosen = @parents()
  if not 1 <= chosen.size <= litter_size { return false }
  children = litter.breed(chosen, @mutation, edit @rng)
  (parent, born) = (@at, @history.size)
  depth = @history[parent].depth + 1
  @history.push(Node { nine: Nine { litter: children }, parent, depth })
  @history[parent].last_seen = born
  @at = born
  true
}

// `older` and `newer` go between the litters that were bred from the same nine.
pub type Move = back | forward | older | newer

// Whether the litter at `i` was bred from the same nine as the one on the screen.
spec fn App.is_sibling(self, i: Int) -> Bool {
  0 <= i < @history.size and @history[i].parent == @history[@at].parent
}

// Returns the litter that a move would show, or none if it has nowhere to go.
pub fn App.destination(self, move: Move) -> Size? {
  claim if result is some(to) { to < @history.size }
  claim if move is :back {
    result == @history[@at].parent and (result is none) == (@at == 0)
  }

  claim if move is :forward {
    result == @history[@at].last_seen
      and (result is none) == every node in @history { node.parent != @at }
  }

  // These reach the very next of the same nine's litters, and don't wrap.
  claim if move is :older {
    match result {
      some(to) => to < @at and @is_sibling(to) and every i in to + 1..@at { not @is_sibling(i) }
      none => every i in 0..@at { not @is_sibling(i) }
    }
  }

  claim if move is :newer {
    match result {
      some(to) => to > @at and @is_sibling(to) and every i in @at + 1..to { not @is_sibling(i) }
      none => every i in @at + 1..@history.size { not @is_sibling(i) }
    }
  }

  here = @history[@at]
  match move {
    :back => here.parent
    :forward => here.last_seen
    :older => try @history[..@at].find_last_where(node => node.parent == here.parent)
    :newer => @at + 1 + try @history[@at + 1..].find_where(node => node.parent == here.parent)
  }
}

// Returns false if the move has nowhere to go.
pub fn App.go(edit self, move: Move) -> Bool {
  claim if result {
    (old self).destination(move) == @at
  } else {
    (old self).destination(move) is none
  }

  claim if not result { identical(self, old self) }

  // The litter is shown with the faces and stars that it was left with.
  claim @current() == (old @history)[@at].nine

  // Moving changes no face, star or setting, and not the numbers that later litters are bred by.
  claim @history.size == (old @history).size and only_notes_visit(old @history, @history, @at)
  claim @mutation == old @mutation and identical(@rng, old @rng)

  // Going back and then forward returns to the litter that was left.
  claim if result and move is :back { @destination(:forward) == old @at }

  to = @destination(move) else return false
  if @history[to].parent is some(parent) { @history[parent].last_seen = to }
  @at = to
  true
}

// Returns which of the same nine's litters is on the screen, from 1, and how many there are.
pub fn App.birth_order(self) -> (Int, Int) {
  claim 1 <= result.0 <= result.1

  // The numbers run out just where the moves between those litters do.
  claim (result.0 == 1) == (@destination(:older) is none)
  claim (result.0 == result.1) == (@destination(:newer) is none)

  parent = @history[@at].parent
  number = @history[..@at].count(node => node.parent == parent) + 1
  (number, number + @history[@at + 1..].count(node => node.parent == parent))
}
