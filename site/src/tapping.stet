// Keeps a second tap on one spot from speaking for another elder. Someone else's change, such as a
// longer message, can move a button under a finger at any time.
import calls
import page { Rect }
import ../../src/kinship { Relative }
import ../../src/person { PersonId }

// `letter` is where the post's words were in the window. Every button for an elder is below them.
data Tap { elder: PersonId, x: F64, y: F64, letter: Rect }

const half_a_fingertip = 24.0

pub helper elder_taps() {
  var taps: List<Tap> = []

  // Fails if this spot was tapped for someone else, and the reader hasn't scrolled since.
  pub fn check_is_meant(elder: Relative, click: PointerEvent) {
    if click.click_count == 0 { return }  // It was pressed by a key.
    letter = page.rect(".letter") else panic("a post's screen has its words")
    tap = Tap { elder: elder.id, x: click.client_x, y: click.client_y, letter }
    for earlier in @taps {
      if earlier.elder != tap.elder and is_near(earlier, tap) and not has_scrolled(earlier, tap) {
        fail calls.invalid(
          "The page has moved since you last tapped there. If you mean {elder.distinct_name}, tap another part of the button."
        )
      }
    }

    @taps.push(tap)
  }
}

fn is_near(one: Tap, other: Tap) -> Bool {
  max((one.x - other.x).abs(), (one.y - other.y).abs()) <= half_a_fingertip
}

// A browser also scrolls by itself, when the words change size or the page's end comes into view.
fn has_scrolled(earlier: Tap, now: Tap) -> Bool {
  if (now.letter.height - earlier.letter.height).abs() >= 1.0 { return false }
  whole = page.rect("html") else panic("a page has a root")
  is_at_end = whole.y + whole.height < F64(Window.size().1) + 1.0
  down = earlier.letter.y - now.letter.y
  down > half_a_fingertip or (down < -half_a_fingertip and not is_at_end)
}
