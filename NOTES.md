# Notes

## Rules that must always hold
1. A litter's parents are exactly the faces that I starred for the nine that it's bred from, kept or
   not.
2. Every child takes after its parents: at least half of its eight features are one parent's, and no
   more than three are surprises.
3. Every parent contributes. It has a child that takes after it, and if it has features that no
   other parent has, that child gets one of them.
4. No two faces in a litter look exactly alike.
5. A face's features stay on its head, and none overwrites another.
6. No key ever loses or changes a litter, in the gallery or out of it. I can get back to every
   litter that I've seen in this run, and it has the very same nine faces. Going back and then
   forward returns me to the one that I left.
7. A saved portrait is the face I asked for, and never replaces a file that I already have.
8. A kept face stays in its place, the very same face, until I drop it, however the program ends.
   Runs that reach the same gallery, directly or by symbolic links, never undo each other's keeps,
   drops or returns.
9. A star never passes to the next face in the same place, and taking back a drop never changes the
   stars on any other face.
10. `d` never drops a face other than the one that I see, nor one that arrived from another run
    since I opened the gallery, nor any face while none is shown.
11. `u` brings back the very face that I dropped, down to its width and the spacing of its eyes,
    whenever there's room and no kept face has the same eight features, unless the gallery can't be
    read or stored.
12. A stored gallery that's damaged or unreadable is left untouched.
13. The program touches no file outside the working folder, so a link that leads out is refused.

## Other rules

### Breeding
- A child may be an exact copy of a parent.
- "No two alike" wins over the mutation setting. If the parents are too alike to give nine different
  children, some get a step to a neighboring style, in one feature or in two, even at the tamest. So
  with a single parent, tame, gentle and lively differ little.
- Breeding with no parent, or with more than nine, changes nothing, and says so. New children start
  with no star, on them or on any kept face.
- Starred faces with the same eight features count as one parent, and the nine's own face is the one
  that breeds. The nine's own lead the first children, and kept faces follow in order of place.
- Moving about, keeping, dropping, taking back and looking have no effect on what's bred, beyond
  choosing the parents.

### The family
- Litters from the same nine are numbered in the order of their birth, whichever parents each had.
  Space adds one without asking, even from the same parents.
- `[` and `]` don't wrap. A move with nowhere to go changes nothing, and says so.
- A generation's number is its distance from the first, plus one. The status line adds the litter's
  number only if the same nine have several.

### The gallery
- Keeping a face whose eight features are kept already names that place, even in a full gallery, and
  so does `u`.
- Choosing an empty place changes nothing, and says so. `k`, `f`, `[` and `]` are silently ignored
  in the gallery, as `d` and `u` are outside it.
- `u` takes back a drop once, at any later time and from any nine's gallery. The face returns
  unstarred in every nine. With no drop to take back, `u` changes nothing and says so. The drop is
  still remembered after a `u` that's refused or fails.
- A `d` that drops nothing doesn't count as a drop, even if another run had just dropped that face.
  One that's in doubt does count, since the face may be gone.
- Only `g` from the nine opens the gallery. Closing the help doesn't, and nor does a terminal that
  grows. A face that returns by a `u` that's in doubt is too new for `d`, like another run's.
- A run learns what other runs have kept and dropped when it opens the gallery, keeps, drops, tries
  to bring a face back, or breeds with a kept face starred. A face that they dropped then leaves,
  with its stars. If it's Space that finds a starred face gone, it says so and breeds nothing. A
  face that's dropped and then kept again or brought back counts as a new one.
- If the stored gallery can't be read, `g` says so and stays on the nine, and `k` says so after its
  number. Kept faces that were starred before then still breed.
- A keep, a drop or a `u` that can't be stored leaves the gallery as it was, and says why. That
  includes waiting over 2 seconds for another run. If the disk fails so badly that the old gallery
  can't be put back, the message says that the change is in doubt.

### Keys and prompts
- A line feed, which is Ctrl-J, does all that Enter does.
- Any key but 1 to 9 cancels the prompt to save, keep or drop, and so does a number with Alt. Any
  key closes the help, and does nothing else. Ctrl-C quits even there.
- A portrait is saved at the height that it has on the screen, with its eyes open. A save that fails
  says why, and the program goes on.
- On a terminal that's too small, a message is shown instead of the faces, and the keys still work,
  apart from the number after `d`. That says that it's too small, even for an empty place.

### The screen
- The status line tells of `f`, `[` and `]` whenever they'd go somewhere. If it's too long, hints
  are shortened or dropped whole. No word is cut, nor the generation, litter number, count of
  starred kept faces or mutation setting. A terminal that's too narrow even for those loses whole
  words from the end. From 77 columns, the hints always include `?`.
- "+2 kept" counts stars, even one on a face that the nine have too. It stays during a message, a
  prompt or the help.
- A message replaces the hints, apart from those for `-/+`, `f`, `[` and `]`, for 4 seconds from
  when it appears, however long the work before it took, or until the next plain key. If it's too
  long to fit beside the generation and the mutation setting, as a failed save's may be, it replaces
  them too. A prompt has all of the line but the count of starred kept faces.
- Only one face blinks at a time. A face's color goes with its hair, and color is never needed to
  tell faces apart, or to see which are starred.
