// Nine faces that are shown together.
import random { Rng }
import ./face { Face, Style, feature_count }
import ./heredity { Mutation, has_trademark, stays_near, surprise_count, takes_after }

pub const litter_size = 9

// Which of a litter's faces is meant. The user's keys count from 1, and this from 0.
pub type Slot = Int where 0 <= it < litter_size

pub type Litter { pub readonly faces: List<Face> }
  claim @faces.size == litter_size
  // Any two differ in the style of a feature, and not just in a measurement that's easy to miss.
  claim @faces.all_distinct(face => face.styles)

// Strangers have only the nine mildest styles, so the rest are left for mutation to find.
fn shuffled_mild_styles(edit rng: Rng) -> [Style; litter_size] {
  claim result.all_distinct(style => style) and every style in result { style < 9 }

  var styles: [Style; litter_size] = [0, 1, 2, 3, 4, 5, 6, 7, 8]
  spec in_order = styles
  rng.shuffle(edit styles)
  proof permutation_distinct(styles, in_order, style => style)
  styles
}

// No two of the faces have a feature in common, and they have only the nine mildest styles.
pub spec fn are_strangers(faces: [Face]) -> Bool {
  every gene in 0..feature_count {
    faces.all_distinct(face => face.styles[gene]) and every face in faces { face.styles[gene] < 9 }
  }
}

// Returns the first nine faces.
pub fn strangers(edit rng: Rng) -> Litter {
  claim are_strangers(result.faces)

  heads = shuffled_mild_styles(edit rng)
  hair = shuffled_mild_styles(edit rng)
  brows = shuffled_mild_styles(edit rng)
  eyes = shuffled_mild_styles(edit rng)
  ears = shuffled_mild_styles(edit rng)
  noses = shuffled_mild_styles(edit rng)
  whiskers = shuffled_mild_styles(edit rng)
  mouths = shuffled_mild_styles(edit rng)
  var faces = List<Face>()
  for i in 0..litter_size {
    invariant faces.size == i and every j in 0..i {
      faces[j].styles
        == [heads[j], hair[j], brows[j], eyes[j], ears[j], noses[j], whiskers[j], mouths[j]]
    }

    faces.push(Face {
      styles: [heads[i], hair[i], brows[i], eyes[i], ears[i], noses[i], whiskers[i], mouths[i]],
      width: rng.below(3),
      eye_spacing: rng.below(3),
    })
  }

  Litter { faces }
}

// Returns a new litter. The parents take turns to be a child's lead parent.
pub fn breed(parents: [Face], mutation: Mutation, edit rng: Rng) -> Litter {
  require 1 <= parents.size <= litter_size
  claim never panics
  claim every child in result.faces {
    surprise_count(child, parents) <= 3 and any parent in parents { takes_after(child, parent) }
  }

  // Tame mutation moves only to a neighboring style.
  claim if mutation is :tame {
    every child in result.faces { stays_near(child, parents, 1) }
  }

  // Every parent contributes, through a child of its own.
  claim every slot, parent in parents {
    takes_after(result.faces[slot], parent) and has_trademark(result.faces[slot], parent, parents)
  }

  // The rest of the children are shared out evenly.
  claim every slot, child in result.faces { takes_after(child, parents[slot % parents.size]) }

  var faces = List<Face>()
  for slot in 0..litter_size {
    faces.push(heredity.child(parents, slot % parents.size, faces, mutation, edit rng))
  }

  Litter { faces }
}
