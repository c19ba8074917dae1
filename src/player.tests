// Someone who plays the whole game by its keys, with no terminal. Whatever they do draws one frame,
// and that's what they then see.
import extra/term_ui as ui
import extra/tui { Frame }
import ./act { Act }
import ./app { App }
import ./controls
import ./menu { Menu }
import ./passage { lead_in }
import ./performance { Performance, lead_out }
import ./samples { Press, Step }
import ./script { Script }

pub data Player { app: App, session: ui.Session, frame: Frame }

// Starts a performance of the text, at the steady pace. The menu has a second script too.
pub fn Player.new(text: Str, size: (Int, Int) = (80, 24)) -> Player {
  var player = Player {
    app: App(Menu([Script("Test", text), Script("Encore", "One more")], :steady)),
    session: ui.Session.new(size),
    frame: Frame.new(size),
  }

  player.press("\r")
  player
}

// A long act is played much faster on this, since there's nothing to draw.
pub const tiny_screen: (Int, Int) = (1, 1)

// These three end in the performance's review.

pub fn after_standing_still(text: Str) -> Player {
  var player = Player(text)
  player.wait(lead_in + text.size + lead_out)
  player
}

pub fn after_performing(text: Str, presses: [Press]) -> Player {
  var player = Player(text)
  player.perform(presses)
  player
}

// The screen is left tiny.
pub fn after_steps(steps: [Step]) -> Player {
  var player = Player(samples.script_of(steps).text, tiny_screen)
  player.wait(lead_in)
  for step in steps {
    if step.gesture is some(gesture) { player.press("{controls.key_for(gesture)}") }
    player.wait(1)
  }

  player.press(" q")
  player
}

pub fn Player.draw(edit self) {
  @frame = @session.render((edit provider) => with ui.View = edit provider { @app.show() })
}

pub fn Player.press(edit self, keys: Str) {
  @session.send_keys(keys, uses_alt: false)
  @draw()
}

pub fn Player.resize(edit self, size: (Int, Int)) {
  @session.resize(size)
  @draw()
}

// Lets the time pass all at once, so that each timer fires once at most.
pub fn Player.skip(edit self, time: Duration) {
  @session.advance(time)
  @draw()
}

// These are beats of the steady pace.
pub fn Player.wait(edit self, beats: Int) {
  for _ in 0..beats { @skip(90ms) }
}

pub fn Player.wait_for(edit self, time: Duration) {
  for _ in 0..time.ms() / 5 { @skip(5ms) }
}

// Lets a review's first second pass.
pub fn Player.read(edit self) {
  @wait(1)
  @skip(3s)
}

// Plays on until the act ends or this beat is next, and presses the keys on the way.
pub fn Player.perform(edit self, presses: [Press], end: Int? = none) {
  while @beat() is some(now) and end != now {
    for (beat, gesture) in presses {
      if beat == now { @press("{controls.key_for(gesture)}") }
    }

    @wait(1)
  }
}

// Presses P or R, then Space, and plays the practice to its end.
pub fn Player.practice(edit self, presses: [Press], key: Str = "p") {
  @press("{key} ")
  @perform(presses)
}

pub fn Player.screen(self) -> Text { @frame.text() }
pub fn Player.sees(self, text: Str) -> Bool { @screen().contains(text) }
pub fn Player.footer(self) -> Text { @screen().lines().last() else panic("the screen is blank") }

// The performance or the practice that's on stage.
pub fn Player.act(self) -> Act? {
  if @app.screen is :act(act, _) { act } else { none }
}

pub fn Player.beat(self) -> Int? { @act()?.performance.beat() }

pub fn Player.performance(self) -> Performance {
  @act()?.performance else panic("it isn't on stage")
}
