// Puts a face's drawings together. Each feature has a row of its own, and a row is only ever joined
// from left to right, so there's no way to draw one thing over another.
import ./art { Beside, Cap, Half, Head, Pair }
import ./face { Face }

// Every line of a portrait is this wide.
pub const columns = 23

// Nine short portraits fit an 80 by 24 terminal.
pub table Height | rows: Int {
  short          | 7
  tall           | 10
}

// How many columns the inside of a head has on each side of the middle one.
type Reach = Int where 4 <= it <= 8

type Level = brows | eyes | nose | whiskers | mouth

// All of `feature` is in the middle of the line, between the places of the head's two sides. The
// left side is there too, with all of `beside` just outside it.
spec fn is_whole(line: Str, face: Face, level: Level, feature: Str, beside: Beside) -> Bool {
  head = art.heads[face.style(:head)]
  (left, right) = (10 - reach(face, head, level), 12 + reach(face, head, level))
  start = (23 - feature.size) / 2
  line.size == 23
    and left < start
    and start + feature.size <= right
    and line.bytes[start..start + feature.size] == feature.bytes
    and line.bytes[left] == head.sides.bytes[Int(level)]
    and line.bytes[left - beside.size..left] == beside.bytes
}

// Brows, eyes and ears, nose, whiskers and mouth are each whole on a line of their own, in that
// order. The eyes aren't covered during a blink.
spec fn has_every_feature(picture: [Text], face: Face, height: Height, is_blinking: Bool) -> Bool {
  gap = eye_gap(face, art.heads[face.style(:head)])
  hair = art.hair[face.style(:hair)]
  brows = pair(art.brows[face.style(:brows)], gap)
  eyes = pair(art.eyes[face.style(:eyes)], gap)
  ears = art.ears[face.style(:ears)]
  whiskers = art.whiskers[face.style(:whiskers)]
  (brow_line, brow_level) = if height is :tall { (3, Level.eyes) } else { (1, Level.brows) }
  chin = height.rows - 1
  picture.size == height.rows
    and is_whole(picture[brow_line], face, brow_level, brows, hair.lock)
    and (is_blinking or is_whole(picture[brow_line + 1], face, :eyes, eyes, ears))
    and is_whole(picture[chin - 3], face, :nose, art.noses[face.style(:nose)].tip, hair.tress)
    and is_whole(picture[chin - 2], face, :whiskers, whiskers, hair.tress)
    and is_whole(picture[chin - 1], face, :mouth, art.mouths[face.style(:mouth)], "")
}

pub fn lines(face: Face, height: Height, is_blinking: Bool = false) -> List<Text> {
  claim never panics
  claim result.size == height.rows and every line in result { line.size == columns }
  claim has_every_feature(result, face, height, is_blinking)

  head = art.heads[face.style(:head)]
  hair = art.hair[face.style(:hair)]
  brows = pair(art.brows[face.style(:brows)], eye_gap(face, head))
  open_eyes = art.eyes[face.style(:eyes)]
  eyes = pair(if is_blinking { closed(open_eyes) } else { open_eyes }, eye_gap(face, head))
  ears = art.ears[face.style(:ears)]
  nose = art.noses[face.style(:nose)]

  // A tall head is drawn out at the level of its eyes, where its sides are upright.
  upper: List<Text> = match height {
    :short => [
      cap(hair.crown, reach(face, head, :brows)),
      row(face, head, :brows, brows, hair.lock),
      row(face, head, :eyes, eyes, ears),
    ]
    :tall => [
      cap(hair.top, reach(face, head, :brows)),
      cap(hair.crown, reach(face, head, :brows)),
      row(face, head, :brows, "", hair.lock),
      row(face, head, :eyes, brows, hair.lock),
      row(face, head, :eyes, eyes, ears),
      row(face, head, :eyes, nose.bridge, hair.tress),
    ]
  }

  upper + [
    row(face, head, :nose, nose.tip, hair.tress),
    row(face, head, :whiskers, art.whiskers[face.style(:whiskers)], hair.tress),
    row(face, head, :mouth, art.mouths[face.style(:mouth)], ""),
    cap(head.chin, reach(face, head, :mouth)),
  ]
}

fn reach(face: Face, head: Head, level: Level) -> Reach { 4 + face.width + head.flares[Int(level)] }

// Wide-set eyes move in on a head that has no room for them, and the brows stay above them.
fn eye_gap(face: Face, head: Head) -> Size {
  room = min(reach(face, head, :brows), reach(face, head, :eyes)) - 4
  1 + 2 * min(face.eye_spacing, room)
}

fn pair(drawing: Pair, gap: Size) -> Text {
  claim result.size == 6 + gap
  claim result.bytes[..3] == drawing.left.bytes and result.bytes[3 + gap..] == drawing.right.bytes

  drawing.left + drawing.link.repeat(gap) + drawing.right
}

// No open eye has a dash for its pupil, so a blink never makes a face look like a different one.
fn closed(eyes: Pair) -> Pair {
  Pair { ..eyes, left: lid(eyes.left), right: lid(eyes.right) }
}

fn lid(eye: Half) -> Half { eye[..1] + "-" + eye[2..] }

// One line across the head, with `feature` between its two sides.
fn row(face: Face, head: Head, level: Level, feature: Str, beside: Beside) -> Text {
  // The feature fits between the sides.
  proved require feature.size <= 2 * reach(face, head, level) + 1
  claim result.size == columns
  claim if head == art.heads[face.style(:head)] { is_whole(result, face, level, feature, beside) }

  edge = beside + head.sides[Int(level)..Int(level) + 1]
  inside = centered(feature, 2 * reach(face, head, level) + 1)
  centered(edge + inside + mirrored(edge), columns)
}

fn cap(drawing: Cap, to: Reach) -> Text {
  claim result.size == columns

  left = drawing[..2] + drawing[2..3].repeat(to - 4)
  right = drawing[8..9].repeat(to - 4) + drawing[9..]
  centered(left + drawing[2..9] + right, columns)
}

fn centered(text: Str, width: Size) -> Text {
  proved require text.size <= width
  claim result.size == width
  claim result.bytes[(width - text.size) / 2..(width + text.size) / 2] == text.bytes

  spare = width - text.size
  " ".repeat(spare / 2) + text + " ".repeat(spare - spare / 2)
}

fn mirrored(text: Str) -> Text {
  claim result.size == text.size

  var image = ""
  for char in text.chars {
    invariant image.size + _rest.size == text.size

    image.insert(0, "{mirror_image(char)}")
  }

  image
}

table mirror_image(char: Char) -> Char {
  '('  => ')'
  ')'  => '('
  '['  => ']'
  '{'  => '}'
  '<'  => '>'
  '>'  => '<'
  '/'  => '\\'
  '\\' => '/'
  else => char
}
