// The page that lists every key. It has to fit the smallest terminal, above the status line.
import extra/tui { Frame, Style }

const page = """
   On either screen
     1 to 9            star a favorite, or unstar it
     Space or Enter    breed the nine's favorites with their starred kept faces
     - or _ or Down    make mutation tamer
     + or = or Up      make mutation wilder
     s, then 1 to 9    save that portrait as a text file
     ?                 show this page
     q                 quit

   Among the nine
     b or Left         go back to their parents (Backspace does too)
     f or Right        go forward to their children
     [ and ]           show an older or a newer litter from the same nine
     k, then 1 to 9    keep that face in the gallery, which outlasts this run
     g                 open the gallery

   In the gallery, where stars belong to the nine that you came from
     d, then 1 to 9    drop that face
     u                 bring back the face that you last dropped in this run
     g or b or Left    return to the nine (Backspace does too)
  """

pub fn paint(edit frame: Frame) {
  for row, line in page.lines() { frame.put(0, row, line, Style {}) }
}
