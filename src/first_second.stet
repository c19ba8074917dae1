// In its first second, a review ignores the keys that may have been meant for the screen before it.
import extra/term_ui as ui
import extra/tui { Key }
import ./stall

pub type PreviousScreen = act | practice_review

// Space, Esc and Q pause an act, and Enter returns from a practice's review. Every other key works
// at once.
table waits(key: Key, previous: PreviousScreen) -> Bool {
  :char(' ') or :escape or :char('q') or :char('Q') | _ => true
  :enter | :practice_review => true
  _      | _                => false
}

pub type FirstSecond {
  previous: PreviousScreen,
  // When the review reached the screen, by `ui.elapsed`.
  began_at: Duration? = none,
}

pub fn FirstSecond.new(previous: PreviousScreen) -> FirstSecond { FirstSecond { previous } }

// Keeps those keys from the rest of the view, until the second is over.
pub fn FirstSecond.ignore_early_keys(edit self) {
  // The first frame may be slow to wrap, or wait for the terminal, so the time is taken after it.
  if @began_at is none and ui.every("shown", 10ms) and not stall.is_stalled() {
    @began_at = ui.elapsed()
  }

  // Each handler costs a pass of the view for every key, so this one goes when the second is over.
  if @began_at is some(start) and ui.elapsed() - start >= 1s { return }
  ui.intercept_keys(event => event is :key(key, :plain) and waits(key, @previous))
}
