// The game's screens, and the keys that lead from one to another.
import extra/term_ui as ui
import ./act { Act, Pace }
import ./act_view
import ./alt
import ./controls
import ./footer
import ./menu { Menu }
import ./review { Review }

// An act or a review is a practice's exactly when it has an `original`. That's the performance's
// review, which waits there for the player to return.
pub type Screen = menu | act(Act, original: Review?) | review(Review, original: Review?)

// The menu outlasts its screen, so that it remembers what was chosen.
pub type App { menu: Menu, pub readonly screen: Screen = :menu }

pub fn App.new(take menu: Menu) -> App { App { menu } }

// On a larger terminal the game sits in the middle, so that the eye can take it in at once.
const max_columns = 100
const max_rows = 28

pub fn App.show(edit self) {
  // On stage, Esc has to pause however soon another key follows it.
  if @screen is not :act(_, _) { alt.ignore_pairs() }
  ui.with_size((columns, rows) => {
    margins: (Size, Size) = (max(columns - max_columns, 0) / 2, max(rows - max_rows, 0) / 2)
    ui.column(padding: margins, () => @show_screen(columns))
  })
}

fn App.show_screen(edit self, columns: Size) {
  match edit @screen {
    :menu => {
      @menu.show()
      if ui.is_pressed(:enter, help: "go on stage") { @perform() }
      if is_quit_pressed() { ui.quit() }
      footer.show_for_menu()
    }
    :act(act, original) => if act_view.show(edit act, is_practice: original is not none) {
      @screen = :review(Review(act.performance), original)
    }
    :review(review, original) => {
      is_practice = original is not none
      has_slips = review.chosen_letter() is not none

      // The two reviews mustn't share a timer or a scroll position.
      ui.component(
        if is_practice { "practice" } else { "performance" },
        () => review.show(original),
      )
      pressed = exit_pressed(is_practice, has_slips, footer.review_help(is_practice, columns))
      footer.show_for_review(has_slips, columns)
      if pressed is some(exit) { @leave_review(exit, original else review) }
    }
  }
}

// The ways out of a review. A practice opens paused, and a replay doesn't.
type Exit = practice | replay | perform_again | back_to_review | back_to_menu | quit

fn exit_pressed(is_practice: Bool, has_slips: Bool, help: footer.ReviewHelp) -> Exit? {
  if is_practice or has_slips {
    if ui.is_pressed(:char(' '), help: help.space) {
      return if is_practice { :replay } else { :practice }
    }

    if controls.is_typed('P', help: help.p) { return :practice }
  }

  if controls.is_typed('R', help: help.r) {
    return if is_practice { :practice } else { :perform_again }
  }

  if ui.is_pressed(:enter, help: help.enter) or ui.is_pressed(:escape) {
    return if is_practice { :back_to_review } else { :back_to_menu }
  }

  if is_quit_pressed() { :quit } else { none }
}

// `original` is the performance's review, whether that's the one being left or not.
fn App.leave_review(edit self, exit: Exit, take original: Review) {
  match exit {
    :practice => @practice(original, is_paused: true)
    :replay => @practice(original, is_paused: false)
    :perform_again => @perform()
    :back_to_review => @screen = :review(original, none)
    :back_to_menu => @screen = :menu
    :quit => ui.quit()
  }
}

fn App.perform(edit self) { @screen = :act(@menu.chosen_act(), none) }

fn App.practice(edit self, take review: Review, is_paused: Bool) {
  var original = review
  original.set_aside()
  letter = original.chosen_letter() else panic("only a slip can be practiced")
  @screen = :act(Act.practice(original.performance.value, letter, @menu.pace, is_paused), original)
}

fn is_quit_pressed() -> Bool { controls.is_typed('Q', help: "quit") }
