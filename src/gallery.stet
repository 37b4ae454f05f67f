// Nine numbered places for faces that outlast their litters. Nothing here knows how they're stored.
import bytes { Bytes }
import ./face { Face }

pub const place_count = 9

// A place in the gallery. The user's keys count from 1, and this from 0.
pub type Place = Int where 0 <= it < place_count

// `serial` tells this keep from every other, even one of the same face in the same place.
pub data Keeper { face: Face, serial: Int }

pub type Gallery {
  pub readonly places: [Keeper?; place_count] = [none; place_count],
  last_serial: Int = 0,
}
  // No two kept faces have the same eight features.
  claim every i in 0..place_count {
    every j in 0..i {
      not (@places[i] is some(keeper) and is_twin(@places[j], keeper.face))
    }
  }

  claim every place in @places {
    if place is some(keeper) { keeper.serial <= @last_serial }
  }

pub Gallery is Bytes { is_saved = true }

pub fn Gallery.empty() -> Gallery { Gallery {} }

// Whether this place holds a face with the same eight features.
pub fn is_twin(place: Keeper?, face: Face) -> Bool {
  place is some(keeper) and keeper.face.styles == face.styles
}

// Every place but this one holds just what it did.
pub spec fn differs_only_at(before: Gallery, after: Gallery, place: Place) -> Bool {
  every other in 0..place_count {
    other == place or after.places[other] == before.places[other]
  }
}

pub type Keeping = added(Place) | already_at(Place) | full

// Copies the face into the lowest empty place, unless one like it is kept already.
pub fn Gallery.keep(edit self, face: Face) -> Keeping {
  spec is_new = every place in old @places { not is_twin(place, face) }
  claim match result {
    :added(at) => is_new
      and (old @places)[at] is none
      and (every lower in 0..at { (old @places)[lower] is not none })
      and @places[at]?.face == face
      and differs_only_at(old self, self, at)
    :already_at(at) => is_twin(@places[at], face) and self == old self
    :full => is_new and (every place in @places { place is not none }) and self == old self
  }

  // No star or drop that was meant for an earlier keep can be taken for this one.
  claim if result is :added(at) {
    @places[at]?.serial == @last_serial and @last_serial > old @last_serial
  }

  @add(face, preferred: none)
}

// Empties the place, or returns false if it no longer holds the keeper that was seen there.
pub fn Gallery.drop(edit self, place: Place, seen: Keeper) -> Bool {
  claim result == ((old @places)[place] == seen)
  claim if result {
    @places[place] is none and differs_only_at(old self, self, place)
  } else {
    self == old self
  }

  claim @last_serial == old @last_serial

  if @places[place] != seen { return false }
  @places[place] = none
  true
}

// A face that was dropped, and the place that it had.
pub data Dropped { face: Face, place: Place }

// Puts the face back in its own place if that's empty, and otherwise keeps it as any other.
pub fn Gallery.bring_back(edit self, dropped: Dropped) -> Keeping {
  spec is_new = every place in old @places { not is_twin(place, dropped.face) }
  claim match result {
    :added(at) => is_new
      and (old @places)[at] is none
      and @places[at]?.face == dropped.face
      and differs_only_at(old self, self, at)
    :already_at(at) => is_twin(@places[at], dropped.face) and self == old self
    :full => is_new and (every place in @places { place is not none }) and self == old self
  }

  // It has another place only if its own is taken, and then the lowest that was empty.
  claim if result is :added(at) and at != dropped.place {
    (old @places)[dropped.place] is not none
      and every lower in 0..at { (old @places)[lower] is not none }
  }

  // The face is never out of reach while there's room for it, and no twin.
  claim if is_new and (old @places).has(none) {
    any place in @places { place?.face == dropped.face }
  }

  // It's a new keep, so no star or drop that was meant for it before can reach it.
  claim if result is :added(at) {
    @places[at]?.serial == @last_serial and @last_serial > old @last_serial
  }

  @add(dropped.face, preferred: dropped.place)
}

// Adds a face that has no twin, in the preferred place if that's empty, or else in the lowest that
// is.
fn Gallery.add(edit self, face: Face, preferred: Place?) -> Keeping {
  if @places.find_where(place => is_twin(place, face)) is some(at) { return :already_at(at) }
  lowest = @places.find_where(place => place is none) else return :full
  at = if preferred is some(wanted) and @places[wanted] is none { wanted } else { lowest }
  @last_serial += 1
  @places[at] = Keeper { face, serial: @last_serial }
  :added(at)
}
