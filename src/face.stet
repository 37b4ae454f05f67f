// What a face inherits. Nothing here knows how it's drawn.

pub type Feature = head | hair | brows | eyes | ears | nose | whiskers | mouth

pub const feature_count = 8
pub const style_count = 12

// One way to draw a feature. Styles run from mild to outlandish.
pub type Style = Int where 0 <= it < style_count

// A measurement: small, middling or large.
pub type Notch = Int where 0 <= it <= 2

pub data Face {
  styles: [Style; feature_count],  // in the order of Feature's cases
  width: Notch,
  eye_spacing: Notch,
}

pub fn Face.style(self, feature: Feature) -> Style { @styles[Int(feature)] }

pub fn Face.with_style(self, feature: Feature, style: Style) -> Face {
  var changed = self
  changed.styles[Int(feature)] = style
  changed
}
