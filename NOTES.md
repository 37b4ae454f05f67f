# Notes

## Open questions
- What should become of later generations when you go back and then breed again? They're replaced,
  as in an editor's undo. Until you breed, you can still step forward to them. Since the old marks
  come back too, one stray Space loses them for good, with no warning. The program could ask first,
  or keep every litter.
- What if the favorites are too alike to give nine different children, as a single favorite is?
  "No two alike" wins over the mutation setting, so some children get a surprise even at the tamest.
  That surprise is only a step to a neighboring style, in one feature, or in two if one won't do.
  So with a single favorite, tame, gentle and lively all give about one surprise for each child, and
  differ mostly in how far it goes.

## Rules that must always hold
1. Every child takes after the faces I chose: at least half of its eight features are one
   favorite's, and no more than three are surprises.
2. Every favorite contributes. It has a child that takes after it, and if it has features that no
   other favorite has, that child gets one of them.
3. No two faces in a litter look exactly alike.
4. A face's features stay on its head, and none overwrites another.
5. Going back shows me the very same nine faces.
6. A saved portrait is the face I asked for, and never replaces a file that I already have.

## Other rules
- The first nine faces have no feature in common, and only the nine mildest styles of each. The
  other three come only by mutation.
- Tame mutation moves to a neighboring style, and wild mutation can land on any.
- A child may be an exact copy of a parent, but never of a sibling.
- Breeding with no favorite changes nothing, and says so. New children start unmarked.
- Going back restores that generation's marks too, and leaves the mutation setting alone. Breeding
  the same favorites again gives a new litter.
- Generations last until the program ends. Only saved portraits outlive it.
- A portrait is saved at the height that it has on the screen, with its eyes open. A save that fails
  says why, and the program goes on.
- Any key but 1 to 9 cancels the save prompt, and so does a number with Alt. Ctrl-C still quits.
  A paste is ignored, as is a key that the terminal library has no name for.
- A message takes the place of the list of keys for 4 seconds, or until the next plain key.
- Only one face blinks at a time. A face's color goes with its hair, and color is never needed to
  tell faces or favorites apart.
- On a terminal that's too small, a message takes the place of the faces, and the keys still work.
