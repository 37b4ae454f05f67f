// All that a run remembers from one key to the next.
import ./app { App }
import ./drops { Drops }
import ./face { Face }
import ./grid { Cell }
import ./notice { Notice }
import ./status { Prompt, Screen }

pub data State {
  app: App,
  screen: Screen = :nine,
  notice: Notice = Notice.blank(),
  blinker: Cell? = none,
  prompt: Prompt? = none,
  drops: Drops = Drops.new(),
}

// The face under that number on the screen, or none at an empty place in the gallery.
pub fn State.face_at(self, cell: Cell) -> Face? {
  claim if @screen is :nine { result == @app.current().litter.faces[cell] }
  claim if @screen is :gallery { result == @app.gallery.places[cell]?.face }

  match @screen {
    :nine => @app.current().litter.faces[cell]
    :gallery => @app.gallery.places[cell]?.face
  }
}
