import codec
import file_details
import sim
import system { FakeDisk }
import tasks
import ./face { Style }
import ./samples { first_nine, keeper_at, uniform }

with Fs, Disk, FileInfo, FileControl = FakeDisk.new()

// The style of the face in each place, or -1 where there's none.
fn stored_styles() -> List<Int> {
  load().places.map(place => Int(place?.face.style(:hair) else -1))
}

fn padded(styles: [Int]) -> List<Int> { styles + List.filled(9 - styles.size, -1) }

test "looking at an empty folder finds nine empty places, and writes nothing" {
  expect load() == Gallery.empty() and Fs.changes_tried == 0 and io.list_names(".").is_empty()
}

test "any face is found again after a power cut, in the one file that's left" (face: Face) {
  expect keep(face).1 == :added(0)
  Disk.restart(each(0..4))
  expect keeper_at(load(), 0).face == face and io.list_names(".") == ["kept-faces.dat"]
}

test "any face that's brought back is found again after a power cut" (face: Face, place: Place) {
  expect bring_back(Dropped { face, place }).1 == :added(place)
  Disk.restart(each(0..4))
  expect keeper_at(load(), place).face == face and io.list_names(".") == ["kept-faces.dat"]
}

// What an earlier build stored for seed 7, after keeping faces 1 to 3 and dropping the second.
const earlier_file =
  "bb86ccaa822c2ff4e86982b416b7660183a5d4e8e898fb0248010006050004000701e082b416b7660383a5d4"
    + "e8e898fb0248000707040302080301e0e0e0e0e0e003"

test "a gallery that an earlier build stored still opens" {
  io.save(path, codec.from_hex(earlier_file) else panic("that isn't hex"))
  (gallery, faces) = (load(), first_nine(7))
  expect keeper_at(gallery, 0).face == faces[0] and keeper_at(gallery, 2).face == faces[2]
  expect gallery.places.count(place => place is none) == 7
}

test "a file that's damaged anywhere, or cut short, is refused and left untouched" {
  seen = keeper_at(keep(uniform(1)).0, 0)
  good = io.read(path)
  var damaged: List<List<u8>> = [copy "hello".bytes, good + [0]]
  for at in 0..good.size {
    var flipped = good
    flipped[at] ^= 1
    damaged.append([flipped, copy good[..at]])
  }

  for contents in damaged {
    io.save(path, contents)
    expect load() fails Failure.damaged
    expect keep(uniform(2)) fails Failure.damaged
    expect drop(0, seen) fails Failure.damaged
    expect bring_back(Dropped { face: uniform(2), place: 1 }) fails Failure.damaged
    expect io.read(path) == contents
  }
}

test "a file that can't be read isn't taken for an empty gallery" {
  _ = keep(uniform(1))
  Fs.read.answer_next(:failed(:denied))
  expect keep(uniform(2)) fails Failure.unreadable(:denied)
  expect stored_styles() == padded([1])
}

test "a pipe in the file's place is refused without being read" {
  file_details.make_pipe(path, 0x1a4)
  expect load() fails Failure.unreadable(:not_file)
  expect Fs.read never called
}

// What can be done to a gallery of two faces, and the styles that it leaves.
table Change | styles: List<Int> {
  keep       | [1, 2, 3]
  drop       | [-1, 2]
  bring_back | [1, 2, -1, 3]
}

// Returns the styles that it expects.
fn change(kind: Change, first: Keeper) -> List<Int> {
  match kind {
    :keep => _ = keep(uniform(3))
    :drop => _ = drop(0, first)
    :bring_back => _ = bring_back(Dropped { face: uniform(3), place: 3 })
  }

  padded(kind.styles)
}

fn keep_two() -> Keeper {
  _ = keep(uniform(1))
  keeper_at(keep(uniform(2)).0, 0)
}

test "whichever write fails, the gallery is changed just if that's reported" {
  first = keep_two()
  Fs.failing_changes = [each(0..8)]
  expected = change(each(Change.all), first) catch e {
    expect e is :not_stored(_)
    padded([1, 2])
  }

  Fs.failing_changes = []
  expect stored_styles() == expected
  Disk.restart(each(0..6))
  expect stored_styles() == expected
}

test "a change that can be neither synced nor undone is reported as in doubt" {
  _ = keep_two()
  Fs.syncs_before_failure = 1  // The new file is synced, but not its name.
  expect keep(uniform(3)) fails Failure.in_doubt(_)
}

test "a power cut at any moment loses no other face, and no change that was reported" {
  (first, kind) = (keep_two(), each(Change.all))
  Disk.power_loss_after = each(0..8)
  reported = some(change(kind, first)) catch _ { none }
  Disk.restart(each(0..10))
  found = stored_styles()
  expect found == padded(kind.styles) or (reported is none and found == padded([1, 2]))
}

test "a place that's reported after a crash survives a power cut" {
  _ = keep_two()
  reported = simulate(() => sim.with_crashes(() => some(keep(uniform(3)).1) catch _ { none }))
  Disk.restart(Sim.below(9))
  found = stored_styles()
  expect found == padded([1, 2, 3]) or (reported is none and found == padded([1, 2]))
}

test "a keep that its own run never synced survives a power cut, once another reports it" {
  var gallery = Gallery.empty()
  _ = gallery.keep(uniform(1))
  io.save("new", encode(gallery))
  io.rename("new", path, durable: false)
  expect keep(uniform(1)).1 == :already_at(0)
  Disk.restart(each(0..10))
  expect stored_styles() == padded([1])
}

test "runs that keep and drop at once never undo each other" {
  first = keep_two()
  styles: List<Style> = [3, 4, 5, 5]
  reports = simulate(() => tasks.map(styles, style => {
    keeping = some(keep(uniform(style)).1) catch _ { none }
    (keeping, some(drop(0, first).1) catch _ { none })
  }))

  found = stored_styles()
  expect found[1] == 2 and reports.count(report => report.1 == true) <= 1
  for at, (keeping, was_dropped) in reports {
    if keeping is some(:added(place) | :already_at(place)) { expect found[place] == styles[at] }
    if was_dropped is not none { expect not found.has(1) }
  }
}

test "runs that keep and bring back at once never share a place, or undo each other" {
  _ = keep_two()

  // They all want the third place. The first is a keep, and the last is its twin.
  styles: List<Style> = [3, 4, 5, 3]
  places = simulate(() => tasks.map([0, 1, 2, 3], run => {
    face = uniform(styles[run])
    (_, keeping) = (if run == 0 {
      keep(face)
    } else {
      bring_back(Dropped { face, place: 2 })
    }) catch _ {
      return none
    }

    if keeping is :added(place) { some(Int(place)) } else { none }
  }))

  found = stored_styles()
  expect found[..2] == [1, 2]
    and places.all(one => one is none or places.count(other => other == one) == 1)
  for run, reported in places {
    if reported is some(place) { expect found[place] == styles[run] }
  }
}

test "a change gives up on a run that never lets go, and looking doesn't wait" {
  first = keep_two()
  _lock = io.lock("./")
  expect change(each(Change.all), first) fails Failure.not_stored(:busy)
  expect stored_styles() == padded([1, 2])
}

// Keeps a face as a run in that folder does on a slow disk, where `file` is its gallery.
fn keep_slowly_in(folder: Path, file: Path, face: Face) -> Keeping {
  _lock = io.lock(folder)
  var gallery = load()
  keeping = gallery.keep(face)
  _ = tasks.sleep(1s)
  io.save(file, encode(gallery))
  keeping
}

test "a keep through a link and one in the folder that it leads to are both stored" {
  io.make_folders("sub")
  file_details.make_symlink("sub/kept-faces.dat", path)
  expect keep(uniform(1)).1 == :added(0) and io.list_names("sub") == ["kept-faces.dat"]

  keepings = tasks.map([true, false], is_in_sub => {
    if is_in_sub {
      return keep_slowly_in("sub/", "sub/kept-faces.dat", uniform(2))
    }

    _ = tasks.sleep(500ms)
    keep(uniform(3)).1
  })

  expect keepings == [:added(1), :added(2)] and stored_styles() == padded([1, 2, 3])
  expect file_details.link_target(path) == "sub/kept-faces.dat".bytes
}

// A step on the way from the working folder to the gallery's file.
type Link = to_subfolder | to_sibling | to_other_name | by_full_path | through_folder_link

// Lays a chain of links from the gallery's name. Returns the folder that the file is then really
// in, and the file. That doesn't exist yet.
fn lay_links(links: [Link]) -> (Path, Path) {
  var folder = ".", name = "kept-faces.dat"
  for step, link in links.first_items(4) {
    at = system.any_path("{folder}/{name}")
    (target, next_folder) = match link {
      :to_subfolder => ("d{step}/", "{folder}/d{step}")
      :to_sibling if folder != "." => ("../d{step}/", "{folder.cut_last('/').0}/d{step}")
      :to_sibling | :to_other_name => ("", copy folder)
      :by_full_path => ("/here/d{step}/", "./d{step}")
      :through_folder_link => {
        file_details.make_symlink(
          system.any_path("/here/d{step}"),
          system.any_path("{folder}/l{step}"),
        )
        ("l{step}/", "./d{step}")
      }
    }

    if target.is_empty() { name = "gallery-{step}" }
    folder = next_folder
    io.make_folders(system.any_path(folder))
    file_details.make_symlink(system.any_path(target + name), at)
    io.sync_parent(at)
  }

  (system.any_path("{folder}/"), system.any_path("{folder}/{name}"))
}

test "by any chain of links, a change takes turns with runs in the file's own folder" (
  links: List<Link>,
  kind: Change,
) {
  (folder, file) = lay_links(links)
  first = keep_two()
  lock = io.lock(folder)
  expect change(kind, first) fails Failure.not_stored(:busy)
  _ = take lock

  expected = change(kind, first)
  Disk.restart(Sim.below(9))
  expect stored_styles() == expected and decode(io.read(file)) == load()
}

test "by any chain of links, a keep that its own run never synced lasts once it's reported" (
  links: List<Link>,
) {
  (folder, file) = lay_links(links)
  var gallery = Gallery.empty()
  _ = gallery.keep(uniform(1))
  io.save("{folder}new", encode(gallery))
  io.rename("{folder}new", file, durable: false)
  expect keep(uniform(1)).1 == :already_at(0)
  Disk.restart(each(0..10))
  expect stored_styles() == padded([1])
}
