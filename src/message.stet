// What a command can have to report, and the words for it.
import io
import ./app { Move }
import ./gallery { Place }
import ./gallery_file { Failure }
import ./grid { Cell }
import ./litter { Slot }

pub type Message =
  | nowhere_to_go(Move)
  | empty_place(Place)
  | gallery_failed(Failure)
  // Breeding
  | no_parent
  | too_many_parents(Int)
  | starred_face_gone
  // Saving
  | saved(cell: Cell, name: Text)
  | not_saved(io.Error)
  // Keeping
  | kept(slot: Slot, place: Place)
  | already_kept(Place)
  | no_room_to_keep
  // Dropping
  | dropped(Place)
  | already_dropped
  | too_small_to_drop
  | too_new_to_drop
  // Taking back a drop
  | brought_back(Place)
  | brought_back_elsewhere(Place)
  | no_drop
  | twin_is_kept(Place)
  | no_room_to_return

// A narrow terminal loses words from the end, so what matters most comes first.
pub fn Message.words(self) -> Text {
  match self {
    :nowhere_to_go(:back) => "This is the first generation."
    :nowhere_to_go(:forward) => "This is the newest generation of its line."
    :nowhere_to_go(:older) => "There's no older litter here."
    :nowhere_to_go(:newer) => "There's no newer litter here."
    :empty_place(place) => "Place {place + 1} is empty."
    :gallery_failed(:damaged) => "The gallery can't be read: its file is damaged."
    :gallery_failed(:unreadable(reason)) => "The gallery can't be read: {reason}."
    :gallery_failed(:not_stored(reason)) => "The gallery can't be stored: {reason}."
    :gallery_failed(:in_doubt(reason)) => "That change is in doubt: {reason}."

    :no_parent => "Pick a favorite first, with the keys 1 to 9."
    :too_many_parents(count) => "{count} favorites are too many: 9 at most."
    :starred_face_gone => "Not bred: another run dropped a starred face."

    :saved(cell, name) => "Saved face {cell + 1} as {name}."
    :not_saved(error) => "Not saved: {error}"

    :kept(slot, place) => "Kept face {slot + 1} in place {place + 1}."
    :already_kept(place) => "That face is already kept, in place {place + 1}."
    :no_room_to_keep => "Not kept: the gallery is full."

    :dropped(place) => "Dropped the face in place {place + 1}. u undoes it."
    :already_dropped => "Another run had already dropped that face."
    :too_small_to_drop => "Terminal too small: nothing dropped."
    :too_new_to_drop => "Not dropped: that face is new. Open the gallery again."

    :brought_back(place) => "Brought the face back to place {place + 1}."
    :brought_back_elsewhere(place) => "Brought the face back to place {place + 1}, not its old one."
    :no_drop => "There's no drop to take back."
    :twin_is_kept(place) => "Not brought back: place {place + 1} has a face with the same features."

    // Making room with d is the obvious next step, and would lose the face for good.
    :no_room_to_return => "No room: the gallery is full. A new drop would forget the face."
  }
}
