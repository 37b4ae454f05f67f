// Measures how alike faces are. This shares nothing with heredity's code or its spec functions, so
// that one slip can't change both a rule and its test.
import ./face { Face, Feature }

pub fn in_common(a: Face, b: Face) -> List<Feature> {
  Feature.all.filter(feature => a.style(feature) == b.style(feature))
}

pub fn surprises(child: Face, parents: [Face]) -> Int {
  Feature.all.count(feature => parents.all(parent => parent.style(feature) != child.style(feature)))
}

pub fn takes_after(child: Face, parent: Face) -> Bool { in_common(child, parent).size >= 4 }
