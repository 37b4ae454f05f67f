// Draws what two runs and the terminal do, beside a model of what d may drop.
import system { FakeDisk }
import unix { FakeTerminal }
import ./face { Face }
import ./gallery_file
import ./player { Player, stored_faces }

with Fs, Disk, FileInfo, FileControl = FakeDisk.new(), Terminal = FakeTerminal.new()

// With few places and faces, two runs often meet at the same one.
type Few = Int where 0 <= it < 3

// What happens while I'm in the gallery.
type Happening =
  | i_drop(Few)
  | i_take_back
  | i_reopen
  | i_star_and_save(Few)
  | it_shrinks
  | it_grows
  | other_drops(Few)
  | other_keeps(Few)
  | other_takes_back
  | other_replaces(Few, Few)

fn Happening.other_runs_keys(self) -> Text {
  match self {
    :other_drops(place) => "gd{place + 1}g"
    :other_keeps(slot) => "k{slot + 1}"
    :other_takes_back => "gug"
    :other_replaces(place, slot) => "gd{place + 1}gk{slot + 1}"
    else => ""
  }
}

test "whatever another run and the terminal do, d drops just the faces that I could have seen" (
  happenings: List<Happening>,
  is_same_seed: Bool,
) {
  set_time_limit(120s)
  var player = Player(seed: 7), other = Player(seed: if is_same_seed { 7 } else { 8 })
  _ = player.press("k1k2k3g")
  var is_from_other_run = [false; 9], is_shown = true
  var last_drop: Face? = none
  for happening in happenings.first_items(30) {
    var expected = stored_faces()
    match happening {
      :i_drop(place) => {
        if is_shown and not is_from_other_run[place] and expected[place] is not none {
          last_drop = expected[place].take()
        }

        _ = player.press("d{place + 1}")
      }
      :i_take_back => {
        _ = player.press("u")
        if last_drop is some(face) and expected.all(kept => kept?.styles != face.styles) {
          place = stored_faces().find(face) else panic("the face didn't return")
          expect expected[place] is none
          (expected[place], is_from_other_run[place], last_drop) = (face, false, none)
        }
      }
      :i_reopen => {
        _ = player.press("gg")
        is_from_other_run = [false; 9]
      }
      :i_star_and_save(place) => _ = player.press("{place + 1}s{place + 1}??")
      :it_shrinks | :it_grows => {
        is_shown = happening is :it_grows
        player.session.resize(if is_shown { (77, 22) } else { (76, 22) })
      }
      else => {
        before = gallery_file.load()
        _ = other.press(happening.other_runs_keys())
        for place, keeper in gallery_file.load().places {
          if keeper != before.places[place] { is_from_other_run[place] = true }
        }

        continue
      }
    }

    expect stored_faces() == expected
  }
}
