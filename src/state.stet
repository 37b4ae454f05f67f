// All that a run remembers from one key to the next.
import ./app { App }
import ./drops { Drops }
import ./face { Face }
import ./litter { Slot }
import ./notice { Notice }
import ./status { Prompt, Screen }

pub data State {
  app: App,
  screen: Screen = :nine,
  notice: Notice = Notice.blank(),
  blinker: Slot? = none,
  prompt: Prompt? = none,
  drops: Drops = Drops.new(),
}

// The face under that number on the screen, or none at an empty place in the gallery.
pub fn State.face_at(self, slot: Slot) -> Face? {
  claim if @screen is :nine { result == @app.current().litter.faces[slot] }
  claim if @screen is :gallery { result == @app.gallery.places[slot]?.face }

  match @screen {
    :nine => @app.current().litter.faces[slot]
    :gallery => @app.gallery.places[slot]?.face
  }
}
