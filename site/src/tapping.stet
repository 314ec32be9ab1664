// Keeps a second tap on one spot from speaking for another elder. Someone else's change, such as a
// longer message, can move a button under a finger at any time.
import calls
import page { Rect }
import ../../src/kinship { Relative }
import ../../src/person { PersonId }

// `letter` is where the post's words were in the window. Every button for an elder is below them.
data Tap { elder: PersonId, x: F64, y: F64, letter: Rect }

const half_a_fingertip = 24.0

// `letter_selector` finds the element that has the post's words.
pub helper elder_taps(letter_selector: Literal) {
  var taps: List<Tap> = []

  // Fails if this spot was tapped for someone else, and the reader hasn't scrolled since.
  pub fn check_is_meant(elder: Relative, click: PointerEvent) {
    if click.click_count == 0 { return }  // It was pressed by a key.
    letter = page.rect(letter_selector) else panic("a post's screen has its words")
    tap = Tap { elder: elder.id, x: click.client_x, y: click.client_y, letter }
    for earlier in @taps {
      if earlier.elder != tap.elder and is_near(earlier, tap) and not has_scrolled(earlier, tap) {
        fail calls.invalid(
          "The page has moved since you last tapped there. If you mean {elder.distinct_name}, tap another part of the button."
        )
      }
    }

    @taps.push(tap)
  }
}

fn is_near(one: Tap, other: Tap) -> Bool {
  max((one.x - other.x).abs(), (one.y - other.y).abs()) <= half_a_fingertip
}

// Whether it was the reader who scrolled, and by more than a nudge. A browser also does so by
// itself.
fn has_scrolled(earlier: Tap, now: Tap) -> Bool {
  // It may scroll either way when the words change size, to keep what's below them in view.
  if (now.letter.height - earlier.letter.height).abs() >= 1.0 { return false }

  // Otherwise it only scrolls up, when the page has become too short to fill the window. That
  // leaves it at the page's end, so a scroll up to there may not be the reader's.
  scrolled_down = earlier.letter.y - now.letter.y
  scrolled_down > half_a_fingertip or (scrolled_down < -half_a_fingertip and not is_at_page_end())
}

fn is_at_page_end() -> Bool {
  whole = page.rect("html") else panic("a page has a root")
  whole.y + whole.height < F64(Window.size().1) + 1.0
}
