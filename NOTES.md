# Notes

## Open questions
- Should a link be able to lead out of the working folder? The program may only touch files in that
  folder and below it, so a run whose kept-faces.dat leads elsewhere, as to ../kept-faces.dat, is
  told that access is denied. Sharing between sibling folders would need wider limits.

## Rules that must always hold
1. Every child takes after the faces I chose: at least half of its eight features are one
   favorite's, and no more than three are surprises.
2. Every favorite contributes. It has a child that takes after it, and if it has features that no
   other favorite has, that child gets one of them.
3. No two faces in a litter look exactly alike.
4. A face's features stay on its head, and none overwrites another.
5. Going back shows me the very same nine faces.
6. A saved portrait is the face I asked for, and never replaces a file that I already have.
7. No key ever loses or changes a litter. I can get back to every litter that I've seen in this run,
   and it has the very same nine faces.
8. Going back and then forward returns me to the litter that I left.
9. A kept face stays in its place, the very same face, until I drop it, however the program ends.
   Runs that reach the same gallery, directly or by symbolic links, never undo each other's keeps,
   drops or returns.
10. A litter's parents are exactly the faces starred for that nine, kept or not, and every one
    contributes. A star never passes to the next face in the same place.
11. Nothing that I do with the gallery loses or changes a litter.
12. `d` never drops a face other than the one that I see, nor one that arrived from another run
    since I opened the gallery, nor any face while none is shown.
13. A stored gallery that's damaged or unreadable is left untouched.
14. `u` brings back the very face that I dropped, down to its width and the spacing of its eyes,
    whenever there's room and no twin, unless the gallery can't be read or stored. It never moves or
    replaces another face.
15. Taking back a drop never changes a litter, or the stars on any other face.

## Other rules
- The first nine faces have no feature in common, and only the nine mildest styles of each. The
  other three come only by mutation.
- Tame mutation moves to a neighboring style, and wild mutation can land on any.
- A child may be an exact copy of a parent, but never of a sibling.
- "No two alike" wins over the mutation setting. If the favorites are too alike to give nine
  different children, some get a step to a neighboring style, in one feature or in two, even at the
  tamest. So with a single favorite, tame, gentle and lively differ little.
- Breeding with no favorite, or with more than nine, changes nothing, and says so. New children
  start unmarked, and with no kept face starred.
- Favorites with the same eight features count as one, and the nine's own face is the one that
  breeds. Their own favorites lead the first children, and kept faces follow in order of place.
- Breeding from nine faces that already have children adds another litter, without asking, even from
  the same favorites. They're numbered in the order of their birth, whichever favorites each had.
- `[` and `]` stay among the litters of the same nine, and don't wrap. Each nine remembers which of
  its litters I saw last, for `f`. A move with nowhere to go changes nothing, and says so.
- Each litter keeps its own marks. Moving about changes no face, mark or mutation setting, and has
  no effect on what's bred later, beyond choosing the parents.
- A generation's number is its distance from the first, plus one. The status line adds the litter's
  number only if the same nine have several, as in "Gen 2 (1/3)".
- The status line tells of `f`, `[` and `]` whenever they'd go somewhere. If it's too long, hints
  are shortened or dropped whole. No word is cut, nor the generation, litter number, count of
  starred kept faces or mutation setting. A terminal that's too narrow even for those loses whole
  words from the end. From 77 columns, the hints always include `?`.
- "+2 kept" counts stars, even one on a face that the nine have too. It stays during a message, a
  prompt or the help.
- Litters and stars last until the program ends. Only saved portraits and the gallery outlive it.
- Keeping a face whose eight features are kept already names that place, even in a full gallery.
- Choosing an empty place changes nothing, and says so. `k`, `f`, `[` and `]` are silently ignored
  in the gallery, as `d` and `u` are outside it. `-` and `+` work on both screens.
- `u` takes back this run's last drop, once, at any later time and from any nine's gallery. The face
  returns unstarred in every nine, and lasts as a keep does. With no drop to take back, `u` changes
  nothing and says so.
- A `d` that drops nothing doesn't count as a drop, even if another run had just dropped that face.
  One that's in doubt does count, since the face may be gone.
- Only `g` from the nine opens the gallery. Closing the help doesn't, and nor does a terminal that
  grows. A face that returns by a `u` that's in doubt is too new for `d`, like another run's.
- `u` is refused while a face with the same eight features is kept, and names its place even in a
  full gallery. The drop is still remembered after any `u` that's refused or fails.
- Keeping, dropping, taking back and looking have no effect on what's bred, beyond choosing the
  parents.
- A run learns what other runs have kept and dropped when it opens the gallery, keeps, drops, tries
  to bring a face back, or breeds with a kept face starred. A face that they dropped then leaves,
  with its stars. If it's Space that finds a starred face gone, it says so and breeds nothing. A
  face that's dropped and then kept again or brought back counts as a new one.
- If the stored gallery can't be read, `g` says so and stays on the nine, and `k` says so after its
  number. Kept faces that were starred before then stay starred, and still breed.
- A keep, a drop or a `u` that can't be stored leaves the gallery as it was, and says why. That
  includes waiting over 2 seconds for another run. If the disk fails so badly that the old gallery
  can't be put back, the message says that the change is in doubt.
- A portrait is saved at the height that it has on the screen, with its eyes open. A save that fails
  says why, and the program goes on.
- A line feed, which is Ctrl-J, does all that Enter does.
- Any key but 1 to 9 cancels the prompt to save, keep or drop, and so does a number with Alt. Any
  key closes the help, and does nothing else. Ctrl-C still quits. A paste is ignored, as is a key
  that the terminal library has no name for.
- A message takes the place of the hints, apart from those for `-/+`, `f`, `[` and `]`, for 4
  seconds from when it appears, however long the work before it took, or until the next plain key.
  If it's too long to fit beside the generation and the mutation setting, as a failed save's may be,
  it takes their place too. A prompt has all of the line but the count of starred kept faces.
- Only one face blinks at a time. A face's color goes with its hair, and color is never needed to
  tell faces or favorites apart.
- On a terminal that's too small, a message takes the place of the faces, and the keys still work,
  apart from the number after `d`. That says that it's too small, even for an empty place.
