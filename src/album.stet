// Saves portraits as text files in the working folder.
import io

// Saves the picture in the first of face-1.txt, face-2.txt and so on that doesn't exist, and
// returns that name.
pub fn save(picture: [Text]) -> Text {
  // save_new never replaces a file.
  claim never uses files except [io.exists, io.save_new]
  claim before io.save_new(_, contents, _) { contents == plain_text(picture).bytes }
  claim if succeeds { io.save_new returned _ }

  text = plain_text(picture)
  var number = 0
  loop {
    number += 1
    name = "face-{number}.txt"
    if io.exists("./{name}") { continue }

    // Another run may have taken the name just now.
    io.save_new("./{name}", text, wait: 2s) catch io.Error { reason: :exists, .. } { continue }
    return name
  }
}

// Leaves out the empty line above a bald head, and the spaces at the ends of lines.
fn plain_text(picture: [Text]) -> Text {
  var text = ""
  for line in picture {
    if not line.is_blank() { text.add("{line.trim_end()}\n") }
  }

  text
}
