// Takes random walks through the family and its gallery, beside a model of both.
import system { FakeDisk }
import unix { FakeTerminal }
import ./face { Face }
import ./gallery { Place }
import ./litter { Slot }
import ./player { Player }
import ./screens { grid_of, pictures_in_gallery, pictures_on, starred_in_grid, starred_numbers }

with Fs, Disk, FileInfo, FileControl = FakeDisk.new(), Terminal = FakeTerminal.new()

type Step =
  | pick(Slot)
  | breed
  | breed_again
  | back
  | forward
  | older
  | newer
  | wilder
  | keep(Slot)
  | star(Place)
  | drop(Place)
  | take_back

// What a player would write down about nine faces. Litters are counted from 1.
type Seen { grid: Text, litters: Int = 0, last_seen: Int = 0, stars: List<Place> = [] }

// A model of the family. A litter's path is its ancestors' numbers and then its own.
type Family {
  seen: Map<List<Int>, Seen>,
  path: List<Int> = [],
  kept: [Face?; 9] = [none; 9],
  last_drop: (Place, Face)? = none,
}

fn Family.at(self, path: [Int]) -> edit Seen { @seen.get(path) else panic("nobody is at {path}") }
fn Family.here(self) -> read Seen { @at(@path) }
fn Family.parents(self) -> read Seen { @at(@path[..@path.size - 1]) }

// Goes to one of the litters of the nine that are here.
fn Family.enter(edit self, number: Int) {
  @at(copy @path).last_seen = number
  @path.push(number)
}

fn Family.step_aside(edit self, by: Int) {
  number = (@path.last() else return) + by
  if not 1 <= number <= @parents().litters { return }
  _ = @path.pop()
  @enter(number)
}

fn Family.whereabouts(self) -> Text {
  count = @here().stars.size
  @generation() + if count > 0 { "  +{count} kept" } else { "" }
}

fn Family.generation(self) -> Text {
  number = @path.last() else return "Gen 1"
  count = @parents().litters
  "Gen {@path.size + 1}" + if count > 1 { " ({number}/{count})" } else { "" }
}

fn Family.keep(edit self, face: Face) {
  if @kept.any(other => other?.styles == face.styles) { return }
  @kept[@kept.find_where(other => other is none) else return] = face
}

fn Family.star(edit self, place: Place) {
  edit stars = @at(copy @path).stars
  if stars.has(place) {
    stars.retain(other => other != place)
  } else if @kept[place] is not none {
    stars.push(place)
  }
}

fn Family.drop(edit self, place: Place) {
  @last_drop = (place, @kept[place] else return)
  @kept[place] = none
  for path in @seen.keys() { @at(path).stars.retain(other => other != place) }
}

fn Family.take_back(edit self) {
  (place, face) = @last_drop else return
  if @kept.any(other => other?.styles == face.styles) { return }
  lowest_empty = @kept.find_where(other => other is none) else return
  @kept[if @kept[place] is none { place } else { lowest_empty }] = face
  @last_drop = none
}

// The faces that are starred for the nine that are here, which are these.
fn Family.starred_faces(self, nine: [Face]) -> List<Face> {
  starred_in_grid(@here().grid).map(number => nine[number - 1])
    + @here().stars.filter_map(place => @kept[place])
}

// Types the keys in the gallery, expects it to look like the model's, and leaves it.
fn Player.visit_gallery(edit self, keys: Str, family: Family) {
  screen = @press("g" + keys)
  expect pictures_on(screen) == pictures_in_gallery(family.kept)
  expect starred_numbers(screen) == family.here().stars.map(place => place + 1).sorted()
  _ = @press("g")
}

// Takes the step in both the program and the model.
fn take_step(edit player: Player, edit family: Family, step: Step) {
  match step {
    :pick(slot) => family.at(copy family.path).grid = grid_of(player.press("{slot + 1}"))
    :wilder => _ = player.press("+")
    :breed => {
      parents = family.starred_faces(player.faces())
      grid = grid_of(player.press(" "))
      if 1 <= Set.of(parents.map(face => face.styles)).size <= 9 {
        player.expect_children_of(parents)
        family.at(copy family.path).litters += 1
        family.enter(family.here().litters)
        family.seen[family.path] = Seen { grid }
      }
    }
    :breed_again => for part in [Step.back, Step.breed] {
      take_step(edit player, edit family, part)
    }
    :back => {
      _ = player.press("b")
      _ = family.path.pop()
    }
    :forward => {
      _ = player.press("f")
      if family.here().litters > 0 { family.enter(family.here().last_seen) }
    }
    :older => {
      _ = player.press("[")
      family.step_aside(-1)
    }
    :newer => {
      _ = player.press("]")
      family.step_aside(1)
    }
    :keep(slot) => {
      family.keep(player.faces()[slot])
      _ = player.press("k{slot + 1}")
    }
    :star(place) => {
      family.star(place)
      player.visit_gallery("{place + 1}", family)
    }
    :drop(place) => {
      family.drop(place)
      player.visit_gallery("d{place + 1}", family)
    }
    :take_back => {
      family.take_back()
      player.visit_gallery("u", family)
    }
  }

  player.expect_at("", family.here().grid, family.whereabouts())
}

test "whatever is pressed, each litter can be reached, and looks as it was left" (
  steps: List<Step>,
) {
  set_time_limit(120s)
  var player = Player()
  var family = Family {
    seen: Map.of_pairs([(List<Int>(), Seen { grid: grid_of(player.press("")) })]),
  }

  // Start with cousins, since few random walks would breed any.
  opening: List<Step> = [:pick(0), :breed, :pick(1), :breed, :back, :breed_again, :pick(2), :breed]

  // The same goes for a gallery that has faces to star and drop.
  keeps = List.filled_by(7, slot => Step.keep(slot))
  for step in opening + keeps + steps.first_items(55) { take_step(edit player, edit family, step) }

  for path, seen in family.seen {
    var keys = "b".repeat(family.path.size)
    for depth, number in path {
      keys += "f" + "[".repeat(family.at(path[..depth]).litters - 1) + "]".repeat(number - 1)
    }

    family.path = path
    player.expect_at(keys, seen.grid, family.whereabouts())
    player.visit_gallery("", family)
  }
}
