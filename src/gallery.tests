import ./samples { keeper_at, uniform }

fn full_gallery() -> Gallery {
  var gallery = Gallery.empty()
  for place in 0..9 { expect gallery.keep(uniform(place)) == :added(place) }
  gallery
}

test "a face goes in the lowest empty place, and the others keep their numbers" {
  var gallery = full_gallery()
  expect gallery.drop(6, keeper_at(gallery, 6)) and gallery.drop(2, keeper_at(gallery, 2))
  expect gallery.keep(uniform(11)) == :added(2)
  expect gallery.places.map(place => place?.face.style(:hair) else -1)
    == [0, 1, 11, 3, 4, 5, -1, 7, 8]
}

test "a full gallery refuses a new face, but names the place of one with the same features" {
  var gallery = full_gallery()
  expect gallery.keep(uniform(4).with_style(:mouth, 5)) == :full
  expect gallery.keep(Face { ..uniform(4), width: 2, eye_spacing: 0 }) == :already_at(4)
  expect gallery == full_gallery()
}

test "a drop that comes late leaves the next keep alone, even of the same face" {
  var gallery = full_gallery()
  seen = keeper_at(gallery, 3)
  expect gallery.drop(3, seen) and not gallery.drop(3, seen)
  next = uniform(each(3, 11))
  expect gallery.keep(next) == :added(3)
  expect not gallery.drop(3, seen) and keeper_at(gallery, 3).face == next
}

// Drops the face in that place, and returns what it takes to bring it back.
fn Gallery.drop_at(edit self, place: Place) -> Dropped {
  seen = keeper_at(self, place)
  expect @drop(place, seen)
  Dropped { face: seen.face, place }
}

test "a face returns to its own place, and not to the lowest empty one" {
  var gallery = full_gallery()
  _ = gallery.drop_at(2)
  dropped = gallery.drop_at(6)
  expect gallery.bring_back(dropped) == :added(6)
  expect gallery.places.map(place => place?.face.style(:hair) else -1)
    == [0, 1, -1, 3, 4, 5, 6, 7, 8]
}

test "a face doesn't return over another, or beside one with the same features" {
  var gallery = full_gallery()
  if each(true, false) { _ = gallery.drop_at(2) }
  dropped = gallery.drop_at(6)
  twin = Face { ..dropped.face, width: 2 }
  newcomers: List<Face> = each([uniform(10), uniform(11)], [twin], [dropped.face])
  keepings = newcomers.map(face => gallery.keep(face))
  before = copy gallery
  expect gallery.bring_back(dropped) == match keepings {
    [:added(at)] => Keeping.already_at(at)
    else => Keeping.full
  }

  expect gallery == before
}

test "a face whose place is taken returns to the lowest empty one" {
  var gallery = full_gallery()
  dropped = gallery.drop_at(4)
  expect gallery.keep(uniform(11)) == :added(4)
  for place in [7, 2] { _ = gallery.drop_at(place) }
  expect gallery.bring_back(dropped) == :added(2)
  expect gallery.places.map(place => place?.face.style(:hair) else -1)
    == [0, 1, 4, 3, 11, 5, 6, -1, 8]
}

test "a drop that comes late leaves a face alone once it has been brought back" {
  var gallery = full_gallery()
  seen = keeper_at(gallery, 8)
  dropped = gallery.drop_at(8)
  expect gallery.bring_back(dropped) == :added(8)
  expect not gallery.drop(8, seen) and keeper_at(gallery, 8).face == seen.face
}
