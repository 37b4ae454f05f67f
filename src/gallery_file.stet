// Stores the gallery in the working folder, or where a link there leads. Each change starts from
// what's stored at that moment, and locks the file's own folder until it's done, so runs that share
// a gallery never undo each other.
import bytes
import crc
import file_details
import io
import system { FsError }
import ./face { Face }
import ./gallery { Dropped, Gallery, Keeper, Keeping, Place, differs_only_at, is_twin, place_count }

const path: Path = "./kept-faces.dat"

// Far more than nine faces take. A larger file is something else, and isn't read into memory.
const max_bytes = 1 << 16

// The screen is frozen while a change waits for another run's.
const max_wait = 2s

pub type Failure =
  | damaged
  | unreadable(FsError)
  | not_stored(FsError)  // The gallery is as it was.
  | in_doubt(FsError)    // The change isn't safely stored, but it couldn't be undone either.

// Returns the gallery as it is now. A file is only ever replaced whole, so this needs no lock.
pub fn load() -> Gallery {
  claim never uses files except [files.read]

  contents = read_file() catch e {
    if e.reason is :missing { return Gallery.empty() }
    fail Failure.unreadable(e.reason)
  }

  decode(contents) else fail Failure.damaged
}

fn read_file() -> List<u8> {
  // Reading a named pipe would freeze the screen until something wrote to it.
  if io.stat(path) is some(stat) and stat.kind is not :file { fail io.error(path, :not_file) }
  io.read(path, max_bytes)
}

// Returns the gallery as it is afterward, and what became of the face.
pub fn keep(face: Face) -> (Gallery, Keeping) {
  // It only writes over a gallery that it has read, and leaves every face there in its place.
  claim never uses files except [take_turn, load, commit]
  claim before commit(was, now) {
    last load returned stored and was == stored and every place in 0..place_count {
      was.places[place] is none or now.places[place] == was.places[place]
    }
  }

  // The place that's reported holds that face, in the gallery that was stored.
  claim if succeeds { last commit(_, now) returned _ and now == result.0 }
  claim if succeeds and result.1 is :added(at) { result.0.places[at]?.face == face }
  claim if succeeds and result.1 is :already_at(at) { is_twin(result.0.places[at], face) }

  update((edit gallery) => gallery.keep(face))
}

// Returns the gallery as it is afterward, and false if another run had already dropped that keeper.
pub fn drop(place: Place, seen: Keeper) -> (Gallery, Bool) {
  // It only writes over a gallery that it has read, and takes nothing but the keeper that was seen.
  claim never uses files except [take_turn, load, commit]
  claim before commit(was, now) {
    last load returned stored and was == stored and every other in 0..place_count {
      now.places[other]
        == if other == place and was.places[other] == seen { none } else { was.places[other] }
    }
  }

  claim if succeeds { last commit(_, now) returned _ and now == result.0 }

  update((edit gallery) => gallery.drop(place, seen))
}

// Returns the gallery as it is afterward, and what became of the face.
pub fn bring_back(dropped: Dropped) -> (Gallery, Keeping) {
  // It only writes over a gallery that it has read, and leaves every face there in its place.
  claim never uses files except [take_turn, load, commit]
  claim before commit(was, now) {
    last load returned stored and was == stored and every place in 0..place_count {
      now.places[place] == was.places[place]
        or (was.places[place] is none and now.places[place]?.face == dropped.face)
    }
  }

  // The place that's reported holds that very face, in the gallery that was stored.
  claim if succeeds { last commit(_, now) returned _ and now == result.0 }
  claim if succeeds and result.1 is :added(at) { result.0.places[at]?.face == dropped.face }

  // No other place has changed. It's the face's own if that was empty, and else the lowest empty
  // one.
  claim if succeeds and result.1 is :added(at) {
    last load returned stored
      and differs_only_at(stored, result.0, at)
      and (at == dropped.place
        or (stored.places[dropped.place] is not none
          and every lower in 0..at { stored.places[lower] is not none }))
  }

  // A refusal changes nothing, and only comes for a twin or a full gallery.
  claim if succeeds and result.1 is not :added(_) {
    last load returned stored and stored == result.0
  }

  claim if succeeds and result.1 is :already_at(at) { is_twin(result.0.places[at], dropped.face) }
  claim if succeeds and result.1 is :full { not result.0.places.has(none) }

  update((edit gallery) => gallery.bring_back(dropped))
}

// Applies a change to the stored gallery. Returns the gallery as it is afterward, and the change's
// own result.
fn update<T: Plain>(apply: fn(edit Gallery) -> T) -> (Gallery, T) {
  _lock = take_turn()
  was = load()
  var now = copy was
  outcome = apply(edit now)
  commit(was, now)
  (now, outcome)
}

// Keeps every other run from changing the gallery, until the lock is dropped. The limits in
// package.stet keep any links from leading out of the working folder.
fn take_turn() -> io.Lock {
  claim never uses files except [io.lock, file_details.resolve_link, load]

  file = file_details.resolve_link(path) catch e { fail diagnose_bad_link(e.reason) }

  // Check can't trace this folder, so its over-limits warning here is expected. The runtime holds
  // the folder to the limits.
  folder = file.parent() else "."
  io.lock("{folder}/", max_wait) catch e { fail Failure.not_stored(e.reason) }
}

// A link that a save won't follow may or may not be one that a read will, and only trying tells
// which. If it isn't, a change has to give the same reason that g does.
fn diagnose_bad_link(reason: FsError) -> Failure {
  _ = load() catch read_failure { return read_failure }
  :not_stored(reason)
}

// Makes `now` survive a power cut, or else tries to put `was` back, and fails.
fn commit(was: Gallery, now: Gallery) {
  claim if succeeds and now != was { last write_file(saved) returned _ and saved == now }
  claim before write_file(saved) { saved == now or saved == was }
  claim never uses files except [io.sync_parent, file_details.resolve_link, load, write_file]

  // The run that saved this may have been killed just before its own sync.
  if now == was {
    return io.sync_parent(file_details.resolve_link(path)) catch e {
      fail Failure.not_stored(e.reason)
    }
  }

  write_file(now) catch e {
    // A save can fail after the new file has taken the old one's place.
    if not is_stored(was) {
      write_file(was) catch _ {}
    }

    fail if is_stored(was) { Failure.not_stored(e.reason) } else { Failure.in_doubt(e.reason) }
  }
}

fn is_stored(gallery: Gallery) -> Bool {
  (load() == gallery) catch _ { false }
}

fn write_file(gallery: Gallery) {
  claim before io.save(_, contents, durable) { durable and contents == encode(gallery) }
  claim if succeeds { io.save returned _ }

  io.save(path, encode(gallery))
}

// The file starts with a checksum, or one damaged byte could turn a face into another.
fn encode(gallery: Gallery) -> List<u8> {
  claim decode(result) == gallery

  body = bytes.encode(gallery)
  concat([crc.crc32(0, body).be_bytes(), body])
}

fn decode(contents: [u8]) -> Gallery? {
  checksum = try contents.be32(0)
  if checksum != crc.crc32(0, contents[4..]) { return none }
  bytes.try_decode<Gallery>(contents[4..])
}
