import random
import ./face { Feature, Notch }
import ./likeness { in_common, surprises }
import ./portrait
import ./samples { uniform }

test "nine strangers have no feature in common" (seed: u64) {
  var rng = random.new(seed)
  faces = strangers(edit rng).faces
  expect faces.size == 9
  for feature in Feature.all {
    expect Set.of(faces.map(face => face.style(feature))).size == 9
  }
}

// The rules of breeding, as NOTES.md words them.
fn check_litter(children: [Face], parents: [Face]) {
  expect children.size == 9
  for height in portrait.Height.all {
    expect Set.of(children.map(child => portrait.lines(child, height))).size == 9
  }

  for child in children {
    expect parents.any(parent => in_common(child, parent).size >= 4)
    expect surprises(child, parents) <= 3
  }

  for parent in parents {
    own = Feature.all.filter(feature => {
      parents.count(other => other.style(feature) == parent.style(feature)) == 1
    })

    expect children.any(child => {
      shared = in_common(child, parent)
      shared.size >= 4 and (own.is_empty() or own.any(feature => shared.has(feature)))
    })
  }
}

test "any parents breed by the rules" (
  first: Face,
  others: List<Face>,
  mutation: Mutation,
  seed: u64,
) {
  var rng = random.new(seed)
  parents = [first] + others.first_items(8)
  check_litter(breed(parents, mutation, edit rng).faces, parents)
}

test "identical parents, even at the ends of the styles, have nine different children" {
  var rng = random.new(each(0..10))
  parents = List.filled(each(1, 2, 9), Face { styles: [each(0, 11); 8], width: 0, eye_spacing: 2 })
  check_litter(breed(parents, each(Mutation.all), edit rng).faces, parents)
}

test "the rules hold through generations of inbreeding" {
  var rng = random.new(each(0..3))
  (count, mutation) = (each(1, 2, 3, 5, 9), each(Mutation.all))
  var faces = strangers(edit rng).faces
  for _ in 0..40 {
    parents = rng.sample(faces, count)
    faces = breed(parents, mutation, edit rng).faces
    check_litter(faces, parents)
  }
}

test "every child of two strangers has something of each" (seed: u64, mutation: Mutation) {
  var rng = random.new(seed)
  parents = copy strangers(edit rng).faces[..2]
  for child in breed(parents, mutation, edit rng).faces {
    expect parents.all(parent => not in_common(child, parent).is_empty())
  }
}

fn children_of_100_litters(parents: [Face], mutation: Mutation) -> List<Face> {
  var rng = random.new(1), children = List<Face>()
  for _ in 0..100 { children.extend(breed(parents, mutation, edit rng).faces) }
  children
}

test "without a surprise, a child has four features from one parent and four from another" {
  styles: List<Style> = [1, 5, 9]
  parents = styles.map(style => uniform(style))
  children = children_of_100_litters(parents, :tame).filter(child => surprises(child, parents) == 0)
  expect children.size > 800
  for child in children {
    expect parents.map(parent => in_common(child, parent).size).sorted() == [0, 4, 4]
  }

  // Any feature can come from any parent, and any two parents can be mates.
  for parent in parents {
    expect Feature.all.all(feature => children.any(child => in_common(child, parent).has(feature)))
    expect children.any(child => in_common(child, parent).is_empty())
  }
}

// At the tamest, 2 measurements in 100 mutate, and at most two thirds of those land outside.
fn check_measurements(notches: [Notch], a: Notch, b: Notch) {
  for notch in 0..3 {
    count = notches.count(other => other == notch)
    if a <= notch <= b or b <= notch <= a { expect count > 200 } else { expect count < 18 }
  }
}

test "width and eye spacing fall anywhere between the parents', and seldom outside" {
  (a, b): (Notch, Notch) = (each(0..3), each(0..3))
  parents = [
    Face { ..uniform(2), width: a, eye_spacing: 2 - a },
    Face { ..uniform(7), width: b, eye_spacing: 2 - b },
  ]

  children = children_of_100_litters(parents, :tame)
  check_measurements(children.map(child => child.width), a, b)
  check_measurements(children.map(child => child.eye_spacing), 2 - a, 2 - b)
}

test "wild mutation takes width and eye spacing outside the parents' too" {
  children = children_of_100_litters([uniform(2), uniform(7)], :wild)
  for notch in 0..3 {
    expect children.count(child => child.width == notch) > 90
    expect children.count(child => child.eye_spacing == notch) > 90
  }
}

test "tame mutation moves to a neighboring style, even to set a lone parent's children apart" {
  style = each(0..12)
  seen = Set.of(
    children_of_100_litters([uniform(style)], :tame).flat_map(child => copy child.styles[..])
  )
  expect seen.keys().sorted() == [style - 1, style, style + 1].filter(near => 0 <= near <= 11)
}

test "wild mutation can land on any style" {
  children = children_of_100_litters([uniform(each(0..12))], each(:wild, :feral))
  for feature in Feature.all {
    expect Set.of(children.map(child => child.style(feature))).size == 12
  }
}

fn surprises_in_100_litters(mutation: Mutation) -> Int {
  var rng = random.new(1), total = 0
  for _ in 0..100 {
    parents = copy strangers(edit rng).faces[..2]
    total += breed(parents, mutation, edit rng).faces.sum(child => surprises(child, parents))
  }

  total
}

test "each wilder setting has many more surprises, and the middle one has a few in a litter" {
  totals = Mutation.all.map(mutation => surprises_in_100_litters(mutation))
  expect 0 < totals[0] < 100 and 300 < totals[2] < 600
  for i in 1..totals.size { expect 2 * totals[i] > 3 * totals[i - 1] }
}

test "a few wild rounds turn a mild clerk into a furious walrus" {
  var rng = random.new(each(0..10))
  var best = Face { styles: [0; 8], width: 0, eye_spacing: 0 }
  for _ in 0..12 {
    children = breed([best], :wild, edit rng).faces
    best = children.max_by(child => child.style(:brows) + child.style(:whiskers))
      else panic("no children")
  }

  expect best.style(:brows) >= 9 and best.style(:whiskers) >= 9
}
