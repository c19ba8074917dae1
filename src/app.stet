// The game's screens, and the keys that lead from one to another.
import extra/term_ui as ui
import ./act { Act, Pace }
import ./act_view
import ./alt
import ./controls
import ./look
import ./menu { Menu }
import ./review { Review }

// During a practice and its review, the performance's review waits as `original`.
type Screen =
  | menu
  | act(Act)
  | review(Review)
  | practice(Act, original: Review)
  | practice_review(Review, original: Review)

// The menu outlasts its screen, so that it remembers what was chosen.
pub type App { menu: Menu, screen: Screen = :menu }

pub fn App.new(take menu: Menu) -> App { App { menu } }

// On a larger terminal the game sits in the middle, so that the eye can take it in at once.
const max_columns = 100
const max_rows = 28

pub fn App.show(edit self) {
  // On stage, Esc has to pause however soon another key follows it.
  if @screen is not :act(_) | :practice(_, _) { alt.ignore_pairs() }
  ui.with_size((columns, rows) => {
    margins: (Size, Size) = (max(columns - max_columns, 0) / 2, max(rows - max_rows, 0) / 2)
    ui.column(padding: margins, () => @show_screen(columns))
  })
}

fn App.show_screen(edit self, columns: Size) {
  names_space = columns >= min_columns_for_space_help
  match edit @screen {
    :menu => {
      @menu.show()
      if ui.is_pressed(:enter, help: "go on stage") { @screen = :act(@menu.chosen_act()) }
      if is_quit_pressed() { ui.quit() }
      footer("↑↓ script  ←→ pace")
    }
    :act(act) => if act_view.show(edit act) { @screen = :review(Review(act.performance)) }
    :review(review) => {
      review.show(none)
      has_slips = review.chosen_letter() is not none
      help = if names_space { "or space practice" } else { "practice" }
      if has_slips and (controls.is_typed('P', help: help) or ui.is_pressed(:char(' '))) {
        review.set_aside()
        @screen = practice_screen(review, @menu.pace, is_paused: true)
      }

      if controls.is_typed('R', help: "try again") { @screen = :act(@menu.chosen_act()) }
      if ui.is_pressed(:enter, help: "menu") or ui.is_pressed(:escape) { @screen = :menu }
      if is_quit_pressed() { ui.quit() }
      review_footer(has_slips, columns)
    }
    :practice(act, original) => if act_view.show(edit act) {
      @screen = :practice_review(Review(act.performance), original)
    }
    :practice_review(review, original) => {
      // The two reviews mustn't share a timer or a scroll position.
      ui.component("practice", () => review.show(original))
      has_slips = review.chosen_letter() is not none
      help = if names_space { "replay" } else { "" }
      if ui.is_pressed(:char(' '), help: help) {
        @screen = practice_screen(original, @menu.pace, is_paused: false)
      } else if controls.is_typed('P', help: "or r try again") or controls.is_typed('R') {
        @screen = practice_screen(original, @menu.pace, is_paused: true)
      } else if ui.is_pressed(:enter, help: "or esc back") or ui.is_pressed(:escape) {
        @screen = :review(original)
      }

      if is_quit_pressed() { ui.quit() }
      review_footer(has_slips, columns)
    }
  }
}

fn practice_screen(take original: Review, pace: Pace, is_paused: Bool) -> Screen {
  letter = original.chosen_letter() else panic("only a slip can be practiced")
  :practice(Act.practice(original.performance.value, letter, pace, is_paused), original)
}

fn is_quit_pressed() -> Bool { controls.is_typed('Q', help: "quit") }

// On a narrower screen a review's footer leaves these out, so that it stays on one row.
const min_columns_for_space_help = 80
const min_columns_for_arrow_help = 63

fn review_footer(has_slips: Bool, columns: Size) {
  if not has_slips {
    footer("↑↓ scroll")
  } else if columns >= min_columns_for_arrow_help {
    footer("↑↓ scroll  ←→ slip")
  } else {
    footer("↑↓←→", gap: 1)
  }
}

// `key_help` doesn't know what the widgets do with the arrows, so the caller says.
fn footer(arrows: Str, gap: Size = 2) {
  ui.row(gap: gap, () => {
    ui.label(arrows, style: look.faint)
    ui.key_help()
  })
}
