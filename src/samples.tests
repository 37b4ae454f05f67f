// Faces and galleries for tests.
import ./app { App }
import ./face { Face, Style }
import ./gallery { Gallery, Keeper, Place }

// A face that has the same style for every feature, so that it's plain what came from it.
pub fn uniform(style: Style) -> Face { Face { styles: [style; 8], width: 1, eye_spacing: 1 } }

pub fn first_nine(seed: u64) -> List<Face> { App.new(seed).current().litter.faces }

pub fn keeper_at(gallery: Gallery, place: Place) -> Keeper {
  gallery.places[place] else panic("place {place + 1} is empty")
}
