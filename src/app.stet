// The game's screens, and the keys that lead from one to another.
import extra/term_ui as ui
import ./act { Act }
import ./act_view
import ./controls
import ./look
import ./menu { Menu }
import ./review { Review }

type Screen = menu | act(Act) | review(Review)

// The menu outlasts its screen, so that it remembers what was chosen.
pub type App { menu: Menu, screen: Screen = :menu }

pub fn App.new(take menu: Menu) -> App { App { menu } }

// On a larger terminal the game sits in the middle, so that the eye can take it in at once.
const max_columns = 100
const max_rows = 28

pub fn App.show(edit self) {
  ui.with_size((columns, rows) => {
    margins: (Size, Size) = (max(columns - max_columns, 0) / 2, max(rows - max_rows, 0) / 2)
    ui.column(padding: margins, () => @show_screen(columns))
  })
}

fn App.show_screen(edit self, columns: Size) {
  match edit @screen {
    :menu => {
      @menu.show()
      if ui.is_pressed(:enter, help: "go on stage") { @screen = :act(@menu.chosen_act()) }
      if is_quit_pressed() { ui.quit() }
      footer("↑↓ script  ←→ pace  ")
    }
    :act(act) => if act_view.show(edit act) { @screen = :review(Review(act.performance)) }
    :review(review) => {
      review.show()
      arrows = review_arrows(review, columns)
      is_too_soon = review.is_in_first_second()
      if controls.is_typed('R', help: "try again") { @screen = :act(@menu.chosen_act()) }
      if ui.is_pressed(:enter, help: "menu") { @screen = :menu }
      if ui.is_pressed(:escape) and not is_too_soon { @screen = :menu }
      if is_quit_pressed() and not is_too_soon { ui.quit() }
      footer(arrows)
    }
  }
}

fn is_quit_pressed() -> Bool { controls.is_typed('Q', help: "quit") }

// A narrower screen names the arrows and no more, so that the footer stays on one row.
const min_columns_for_arrow_help = 63

fn review_arrows(review: Review, columns: Size) -> Text {
  if review.chosen_letter() is none { return "↑↓ scroll  " }
  if columns >= min_columns_for_arrow_help { "↑↓ scroll  ←→ slip  " } else { "↑↓←→ " }
}

// `key_help` doesn't know what the widgets do with the arrows, so the caller says, and
// ends with the gap.
fn footer(arrows: Str) {
  ui.row(() => {
    ui.label(arrows, style: look.faint)
    ui.key_help()
  })
}
