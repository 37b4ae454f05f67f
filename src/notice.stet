// The message that's on the status line, and how long it stays there.
import extra/term_ui as ui

const time_shown = 4s
pub const next_frame = 1ms  // A timer of 0s would go off before this frame is drawn.

pub type Notice {
  pub readonly text: Text = "",  // empty while there's no message
  serial: Int = 0,               // tells a message from an earlier one with the same words
  is_drawn: Bool = false,
}

pub fn Notice.blank() -> Notice { Notice {} }

pub fn Notice.post(edit self, text: Str) { self = Notice { text, serial: @serial + 1 } }

pub fn Notice.clear(edit self) { @text.clear() }

// Call this in each frame that shows the message. It clears it once its time is up.
pub fn Notice.run_timer(edit self) {
  // term_ui's clock stands still until the frame is drawn, however long the keys' work has taken.
  // So the message's time starts in the next frame. The timers are named after the message, so that
  // a new one gets its full time.
  if not @is_drawn {
    if ui.after("drawn {@serial}", next_frame) { @is_drawn = true }
  } else if ui.after("notice {@serial}", time_shown) {
    @clear()
  }
}
