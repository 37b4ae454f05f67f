# Notes

## Open questions
None.

## Rules that must always hold
1. Every child takes after the faces I chose: at least half of its eight features are one
   favorite's, and no more than three are surprises.
2. Every favorite contributes. It has a child that takes after it, and if it has features that no
   other favorite has, that child gets one of them.
3. No two faces in a litter look exactly alike.
4. A face's features stay on its head, and none overwrites another.
5. Going back shows me the very same nine faces.
6. A saved portrait is the face I asked for, and never replaces a file that I already have.
7. No key ever loses or changes a litter. I can get back to every litter that I've seen in this run,
   and it has the very same nine faces.
8. Going back and then forward returns me to the litter that I left.

## Other rules
- The first nine faces have no feature in common, and only the nine mildest styles of each. The
  other three come only by mutation.
- Tame mutation moves to a neighboring style, and wild mutation can land on any.
- A child may be an exact copy of a parent, but never of a sibling.
- "No two alike" wins over the mutation setting. If the favorites are too alike to give nine
  different children, some get a step to a neighboring style, in one feature or in two, even at the
  tamest. So with a single favorite, tame, gentle and lively differ little.
- Breeding with no favorite changes nothing, and says so. New children start unmarked.
- Breeding from nine faces that already have children adds another litter, without asking, even from
  the same favorites. They're numbered in the order of their birth, whichever favorites each had.
- `[` and `]` stay among the litters of the same nine, and don't wrap. Each nine remembers which of
  its litters I saw last, for `f`. A move with nowhere to go changes nothing, and says so.
- Each litter keeps its own marks. Moving about changes no face, mark or mutation setting, and has no
  effect on what's bred later, beyond choosing the parents.
- A generation's number is its distance from the first, plus one. The status line adds the litter's
  number only if the same nine have several, as in "Gen 2 (1/3)".
- The status line tells of `f`, `[` and `]` whenever they'd go somewhere. If it's too long, hints are
  shortened or dropped whole. No word is cut, nor the generation, litter number or mutation setting.
  A terminal that's too narrow even for those loses whole words from the end.
- Litters last until the program ends. Only saved portraits outlive it.
- A portrait is saved at the height that it has on the screen, with its eyes open. A save that fails
  says why, and the program goes on.
- Any key but 1 to 9 cancels the save prompt, and so does a number with Alt. Ctrl-C still quits.
  A paste is ignored, as is a key that the terminal library has no name for.
- A message takes the place of the hints, apart from those for `-/+`, `f`, `[` and `]`, for 4 seconds
  or until the next plain key. If it's too long to fit beside the generation and the mutation
  setting, as a failed save's may be, it takes their place too. The save prompt has the whole line.
- Only one face blinks at a time. A face's color goes with its hair, and color is never needed to
  tell faces or favorites apart.
- On a terminal that's too small, a message takes the place of the faces, and the keys still work.
