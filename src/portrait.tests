import ./face { Style, style_count }

test "a mild clerk" {
  clerk = Face { styles: [0, 3, 0, 1, 0, 1, 0, 0], width: 0, eye_spacing: 0 }
  expect lines(clerk, :short) == [
    `      ////\\\\\\\      `,
    `      /  _   _  \      `,
    `    (|  (.)-(.)  |)    `,
    `     |     >     |     `,
    `     |           |     `,
    `      \   ---   /      `,
    `       '-------'       `,
  ]
}

test "a furious walrus" {
  walrus = Face { styles: [4, 2, 11, 11, 5, 9, 11, 11], width: 2, eye_spacing: 1 }
  expect lines(walrus, :short) == [
    `     .---"""""---.     `,
    `  {{/  \\\   ///  \}}  `,
    ` ((|   <@\   /@>   |)) `,
    `  (      (___)      )  `,
    `  (    ///|||\\\    )  `,
    `   \    \/---\/    /   `,
    `   '-----(___)-----'   `,
  ]
  expect lines(walrus, :tall) == [
    `                       `,
    `     .---"""""---.     `,
    `  {{/             \}}  `,
    ` {{|   \\\   ///   |}} `,
    ` ((|   <@\   /@>   |)) `,
    `   |      ) (      |   `,
    `  (      (___)      )  `,
    `  (    ///|||\\\    )  `,
    `   \    \/---\/    /   `,
    `   '-----(___)-----'   `,
  ]
}

fn only_style(matches: fn(Style) -> Bool) -> Style {
  var found = List<Style>()
  for style in 0..style_count {
    if matches(style) { found.push(style) }
  }

  [style] = found else panic("{found.size} styles look like that")
  style
}

// Shrinks each run of one character to just one, which undoes any stretching.
fn outline(text: Str) -> List<Char> {
  var chars = text.trim().char_list()
  chars.dedup()
  chars
}

fn shows_pair(inside: Str, drawing: Pair) -> Bool {
  [1, 3, 5].any(gap => inside == "{drawing.left}{drawing.link.repeat(gap)}{drawing.right}".trim())
}

// The tests have a mirror of their own, so that they don't share a slip in the portrait's.
fn reflection(text: Str) -> List<u8> {
  (from, to) = (`()[]{}<>/\`, `)(][}{><\/`)
  text.bytes.reversed().map(byte => if from.find(byte) is some(at) { to[at] } else { byte })
}

// Works out a face's styles from its picture alone. It panics unless both sides of the head are
// unbroken, and each feature is there in full between them.
fn read_styles(picture: [Text]) -> [Style; 8] {
  is_tall = picture.size == 10
  levels: List<Int> = if is_tall { [0, 1, 1, 1, 2, 3, 4] } else { [0, 1, 2, 3, 4] }
  (crown, brows, nose) = if is_tall { (1, 1, 4) } else { (0, 0, 2) }
  chin = picture[picture.size - 1]
  head_style = only_style(style => outline(art.heads[style].chin) == outline(chin))
  head = art.heads[head_style]
  width = (chin.trim().size - head.chin.trim().size) / 2 - head.flares[4]
  var insides = List<Str>(), outsides = List<Str>()
  for at, level in levels {
    line = picture[crown + 1 + at]
    left = 6 - width - head.flares[level]
    right = line.size - 1 - left
    if line[left] != head.sides[level] { panic("broken: {line}") }
    if line.bytes[right..] != reflection(line[..left + 1]) { panic("lopsided: {line}") }
    insides.push(line[left + 1..right].trim())
    outsides.push(line[..left].trim_start())
  }

  hair = only_style(style => outline(art.hair[style].crown) == outline(picture[crown]))
  if outsides[0] != art.hair[hair].lock or outsides[nose] != art.hair[hair].tress {
    panic("stray hair")
  }

  [
    head_style,
    hair,
    only_style(style => shows_pair(insides[brows], art.brows[style])),
    only_style(style => shows_pair(insides[brows + 1], art.eyes[style])),
    only_style(style => art.ears[style] == outsides[brows + 1]),
    only_style(style => art.noses[style].tip.trim() == insides[nose]),
    only_style(style => art.whiskers[style].trim() == insides[nose + 1]),
    only_style(style => art.mouths[style].trim() == insides[nose + 2]),
  ]
}

// Since the styles can be read back, faces whose styles differ can't look alike.
fn check_portrait(face: Face, height: Height) {
  picture = lines(face, height)
  expect picture.size == height.rows
  expect read_styles(picture) == face.styles
  expect picture.all(line => line.size == columns)
  expect picture.all(
    line => line.bytes.all(b => 32 <= b < 127 and not b.is_letter() and not b.is_digit())
  )
}

test "every drawing is whole and in its place on every head" {
  face = Face { styles: [each(0..style_count); 8], width: each(0..3), eye_spacing: each(0..3) }
  height = each(Height.all)
  for head in 0..style_count { check_portrait(face.with_style(:head, head), height) }
}

test "any mix of features can be read back from its picture" (face: Face, height: Height) {
  check_portrait(face, height)
}

test "a blink changes just the two pupils, to something that no open eyes have" (
  face: Face,
  height: Height,
) {
  open = lines(face, height).join("\n")
  shut = lines(face, height, is_blinking: true).join("\n")
  var changes = ""
  for at, byte in shut.bytes {
    if byte != open[at] { changes.push_char(Char(byte)) }
  }

  expect changes == "--" and shut.size == open.size
  for style in 0..style_count {
    expect lines(face.with_style(:eyes, style), height).join("\n") != shut
  }
}

test "a tall portrait has all of the hair, and the bridge of the nose" {
  face = Face { styles: [each(0..style_count); 8], width: each(0..3), eye_spacing: 0 }
  picture = lines(face.with_style(:head, each(0..style_count)), :tall)
  hair = art.hair[face.style(:hair)]
  expect outline(picture[0]) == outline(hair.top)

  // The top widens with the crown, unless it's all inside the characters that are repeated.
  start = if hair.top[..3].is_blank() { 6 } else { indent(picture[1]) - indent(hair.crown) }
  expect hair.top.is_blank() or indent(picture[0]) == start + indent(hair.top)
  expect picture[2].trim().starts_with(hair.lock) and picture[5].trim().starts_with(hair.tress)
  expect picture[5][7..16].trim() == art.noses[face.style(:nose)].bridge.trim()
}

test "the crown and the chin end at the sides of the head" (face: Face, height: Height) {
  picture = lines(face, height)
  head = art.heads[face.style(:head)]
  crown = if height is :tall { 1 } else { 0 }
  for (line, drawing, side_line, side) in [
    (picture[crown], art.hair[face.style(:hair)].crown, picture[crown + 1], head.sides[0]),
    (picture[height.rows - 1], head.chin, picture[height.rows - 2], head.sides[4]),
  ] {
    // A drawing may start with a space, to round the corner.
    start = indent(line) - indent(drawing)
    expect side_line[start] == side and side_line[start + 1] != side
    expect line.size - line.trim_end().size == indent(line)
  }
}

fn indent(line: Str) -> Int { line.size - line.trim_start().size }
