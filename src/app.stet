// The game's screens, and the keys that lead from one to another.
import extra/term_ui as ui
import ./act { Act, Pace }
import ./act_view
import ./controls
import ./review { Review }
import ./script { Script }
import ./look

type Screen = act(Act) | review(Review)

pub type App { script: Frozen<Script>, pace: Pace, screen: Screen }

pub fn App.new(take script: Frozen<Script>, pace: Pace) -> App {
  App { script, pace, screen: :act(Act(script, pace)) }
}

pub fn App.show(edit self) {
  match edit @screen {
    :act(act) => if act_view.show(edit act) { @screen = :review(Review(act.performance)) }
    :review(review) => {
      review.show()
      if controls.is_typed('R', help: "try again") { @screen = :act(Act(@script, @pace)) }
      if controls.is_typed('Q', help: "quit") { ui.quit() }
      ui.row(gap: 2, () => {
        ui.label("↑↓ scroll", style: look.faint)
        ui.key_help()
      })
    }
  }
}
