// The program's state. This module knows nothing about the screen.
import ./face { Face }

pub data App { face: Face }

pub fn App.new() -> App {
  App { face: Face { styles: [0; 8], width: 0, eye_spacing: 0 } }
}
