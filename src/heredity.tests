test "a child is set apart by one neighboring style, or by two if every one is taken" {
  // The styles at the ends have only one neighbor each, so a litter can use them all up.
  (style, neighbor): (Style, Style) = each((0, 1), (11, 10))
  parent = Face { styles: [style; 8], width: 1, eye_spacing: 2 }
  trademark: Gene = each(0..8)
  var rng = random.new(1), siblings = List<Face>()
  for moved in [1, 1, 1, 1, 1, 1, 1, 2, 2] {
    apart = set_apart(parent, trademark, siblings, edit rng)
    expect apart.styles.count(other => other == neighbor) == moved
    expect apart.styles.count(other => other == style) == 8 - moved
      and apart.styles[trademark] == style
    expect apart.width == 1 and apart.eye_spacing == 2 and not siblings.has(apart)
    siblings.push(apart)
  }
}
