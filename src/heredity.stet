// How one child comes from the parents. It starts as a copy of one of them, its lead parent, and
// then half of its features are taken from a second one or left to mutation.
import random { Rng }
import ./face { Face, Notch, Style, feature_count, style_count }

// `percent` is the chance of each surprise that a child can have, and `reach` is how many styles
// away from the inherited one it can land.
pub table Mutation | percent: Int | reach: Int {
  tame             | 2            | 1
  gentle           | 8            | 3
  lively           | 18           | 6
  wild             | 45           | 11
  feral            | 85           | 11
}

// These two stop at the ends of the scale.
pub fn Mutation.tamer(self) -> Mutation { Mutation.all.get(Int(self) - 1) else self }
pub fn Mutation.wilder(self) -> Mutation { Mutation.all.get(Int(self) + 1) else self }

const features_from_mate = 4
const max_surprises = 3
const max_siblings = 8

// If this many children in a row are twins of a sibling, the parents are too alike to go on with.
const max_tries = 20

// An index into a face's styles.
type Gene = Int where 0 <= it < feature_count

// How far past one gene another is, counting around. It never lands on the first again.
type Offset = Int where 1 <= it < feature_count

// There's a term for each gene, since counting over a range makes the proof of `cross` slower and
// less steady.
spec fn count_genes(holds: fn(Gene) -> Bool) -> Int {
  Int(holds(0))
    + Int(holds(1))
    + Int(holds(2))
    + Int(holds(3))
    + Int(holds(4))
    + Int(holds(5))
    + Int(holds(6))
    + Int(holds(7))
}

// At least half of the child's features are this parent's.
pub spec fn takes_after(child: Face, parent: Face) -> Bool {
  count_genes(gene => child.styles[gene] == parent.styles[gene]) >= 4
}

// How many of the child's features no parent has.
pub spec fn surprise_count(child: Face, parents: [Face]) -> Int {
  count_genes(gene => every parent in parents { parent.styles[gene] != child.styles[gene] })
}

// No other parent has the style that this one has for that feature.
pub spec fn is_unique(parents: [Face], parent: Face, gene: Gene) -> Bool {
  parents.count(other => other.styles[gene] == parent.styles[gene]) == 1
}

// If the parent has any features that no other parent has, the child has one of them.
pub spec fn has_trademark(child: Face, parent: Face, parents: [Face]) -> Bool {
  if any gene in 0..feature_count { is_unique(parents, parent, gene) } {
    any gene in 0..feature_count {
      is_unique(parents, parent, gene) and child.styles[gene] == parent.styles[gene]
    }
  } else {
    true
  }
}

// Each of the child's features is at most `reach` styles away from a parent's.
pub spec fn stays_near(child: Face, parents: [Face], reach: Int) -> Bool {
  every gene in 0..feature_count {
    any parent in parents { (child.styles[gene] - parent.styles[gene]).abs() <= reach }
  }
}

// Returns a child that takes after `parents[lead]`, and looks like none of its siblings.
pub fn child(
  parents: [Face],
  lead: Size,
  siblings: [Face],
  mutation: Mutation,
  edit rng: Rng,
) -> Face {
  require lead < parents.size, siblings.size <= max_siblings
  claim takes_after(result, parents[lead]) and has_trademark(result, parents[lead], parents)
  claim surprise_count(result, parents) <= 3 and stays_near(result, parents, mutation.reach)
  claim every sibling in siblings { sibling.styles != result.styles }

  trademark = choose_trademark(parents, lead, edit rng)
  for _ in 0..max_tries {
    mate = choose_mate(parents, lead, edit rng)
    crossed = cross(parents[lead], parents[mate], trademark, mutation, edit rng)
    if siblings.all(sibling => sibling.styles != crossed.styles) { return crossed }
  }

  set_apart(parents[lead], trademark, siblings, edit rng)
}

// A trademark is a feature that the child is sure to get from its lead parent. It's one that no
// other parent has, if there is one, so that the parent adds something that the rest couldn't.
fn choose_trademark(parents: [Face], lead: Size, edit rng: Rng) -> Gene {
  require lead < parents.size
  claim every gene in 0..feature_count {
    if is_unique(parents, parents[lead], gene) { is_unique(parents, parents[lead], result) }
  }

  var own = List<Gene>()
  for gene in 0..feature_count {
    style = parents[lead].styles[gene]
    if parents.count(other => other.styles[gene] == style) == 1 { own.push(gene) }
  }

  rng.choice(own) else rng.below(feature_count)
}

// A lone parent is its own mate.
fn choose_mate(parents: [Face], lead: Size, edit rng: Rng) -> Size {
  require lead < parents.size
  claim result < parents.size and (result == lead) == (parents.size == 1)

  if parents.size == 1 { return lead }
  other = rng.below(parents.size - 1)
  if other < lead { other } else { other + 1 }
}

// How many of these styles are neither parent's.
spec fn count_strays(styles: [Style; feature_count], lead: Face, mate: Face) -> Int {
  count_genes(gene => styles[gene] != lead.styles[gene] and styles[gene] != mate.styles[gene])
}

// Each of these styles is at most `reach` away from one parent's.
spec fn is_within(reach: Int, styles: [Style; feature_count], lead: Face, mate: Face) -> Bool {
  every gene in 0..feature_count {
    (styles[gene] - lead.styles[gene]).abs() <= reach
      or (styles[gene] - mate.styles[gene]).abs() <= reach
  }
}

fn cross(lead: Face, mate: Face, trademark: Gene, mutation: Mutation, edit rng: Rng) -> Face {
  claim takes_after(result, lead) and result.styles[trademark] == lead.styles[trademark]
  claim count_strays(result.styles, lead, mate) <= 3
  claim is_within(mutation.reach, result.styles, lead, mate)

  var offsets: [Offset; 7] = [1, 2, 3, 4, 5, 6, 7]
  rng.shuffle(edit offsets)

  var styles = lead.styles
  for i in 0..features_from_mate {
    invariant styles[trademark] == lead.styles[trademark] and count_strays(styles, lead, lead) <= i
    invariant count_strays(styles, lead, mate) <= min(i, max_surprises)
    invariant is_within(mutation.reach, styles, lead, mate)

    gene = (trademark + offsets[i]) % feature_count
    styles[gene] = mate.styles[gene]
    if i < max_surprises and rng.below(100) < mutation.percent {
      styles[gene] = mutated(styles[gene], mutation.reach, edit rng)
    }
  }

  Face {
    styles,
    width: measurement(lead.width, mate.width, mutation, edit rng),
    eye_spacing: measurement(lead.eye_spacing, mate.eye_spacing, mutation, edit rng),
  }
}

// Returns another style, at most `reach` away.
fn mutated(style: Style, reach: Int, edit rng: Rng) -> Style {
  require 1 <= reach <= style_count
  claim 1 <= (result - style).abs() <= reach

  other = rng.between(max(style - reach, 0), min(style + reach, style_count - 1) - 1)
  if other < style { other } else { other + 1 }
}

// A measurement falls anywhere from one parent's to the other's, unless it mutates.
fn measurement(a: Notch, b: Notch, mutation: Mutation, edit rng: Rng) -> Notch {
  if rng.below(100) < mutation.percent { rng.below(3) } else { blend(a, b, edit rng) }
}

fn blend(a: Notch, b: Notch, edit rng: Rng) -> Notch {
  claim a <= result <= b or b <= result <= a

  rng.between(min(a, b), max(a, b))
}

// Moves one of the parent's features to a neighboring style, or two if one won't do, so that it's
// unlike every sibling. That's within the reach of even the tamest setting.
fn set_apart(parent: Face, trademark: Gene, siblings: [Face], edit rng: Rng) -> Face {
  require siblings.size <= max_siblings
  claim takes_after(result, parent) and result.styles[trademark] == parent.styles[trademark]
  claim count_strays(result.styles, parent, parent) <= 2
  claim is_within(1, result.styles, parent, parent)
  claim every sibling in siblings { sibling.styles != result.styles }

  neighbors = neighboring_styles(parent, edit rng)
  taken = siblings.map(sibling => sibling.styles)
  var unused = nudges.filter(nudge => not taken.has(nudged(parent, neighbors, trademark, nudge)))
  prove not unused.is_empty() by {
    if unused.is_empty() {
      pigeonhole(nudges, nudge => nudged(parent, neighbors, trademark, nudge), taken)
    }
  }

  rng.shuffle(edit unused)  // This breaks the tie between those that move as many features.
  smallest = unused.min_by(nudge => nudge.0 != nudge.1) else panic("no nudge is left")
  Face { ..parent, styles: nudged(parent, neighbors, trademark, smallest) }
}

// Two features to move, or the same one twice, counted from the trademark.
type Nudge = (Offset, Offset)

// Each gives a different face, and there are more of them than a child has siblings.
const nudges: List<Nudge> = [(1, 1), (2, 2), (3, 3), (4, 4), (5, 5), (6, 6), (7, 7), (1, 2), (3, 4)]

fn nudged(
  parent: Face,
  neighbors: [Style; feature_count],
  trademark: Gene,
  nudge: Nudge,
) -> [Style; feature_count] {
  (first, second) = ((trademark + nudge.0) % feature_count, (trademark + nudge.1) % feature_count)
  var styles = parent.styles
  styles[first] = neighbors[first]
  styles[second] = neighbors[second]
  styles
}

fn neighboring_styles(parent: Face, edit rng: Rng) -> [Style; feature_count] {
  claim every gene in 0..feature_count { (result[gene] - parent.styles[gene]).abs() == 1 }

  var styles = parent.styles
  for gene in 0..feature_count { styles[gene] = mutated(parent.styles[gene], 1, edit rng) }

  styles
}
