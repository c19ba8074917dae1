// The spectators, their tastes, and what one gesture does to one of them.
//
// All times are in beats, and a beat is the time that it takes to speak one glyph. Boredom is in
// beats too, since one unit of it fades with each.

// `span` is how long a fresh gesture holds the eye, and `wear` is the boredom that it leaves.
pub table Gesture | title: Str     | span: Int | wear: Int {
  head_turn       | "Head turn"    | 10        | 45
  kick            | "Kick"         | 16        | 85
  eyebrow_lift    | "Eyebrow lift" | 7         | 28
}

// `lingers` is added to the span of every gesture.
pub table Spectator | title: Str | lingers: Int | favorite: Gesture | peeve: Gesture {
  ada               | "Ada"      | 0            | :eyebrow_lift     | :kick
  bert              | "Bert"     | 2            | :head_turn        | :kick
  cleo              | "Cleo"     | 1            | :eyebrow_lift     | :head_turn
  dot               | "Dot"      | 3            | :head_turn        | :eyebrow_lift
  enzo              | "Enzo"     | 1            | :kick             | :head_turn
  finn              | "Finn"     | 0            | :kick             | :eyebrow_lift
}

const favorite_bonus = 4

// A spectator who is this bored with a gesture ignores it.
pub const patience = 140

// This is above `patience`, so that a gesture which is done to death needs a rest to work at all.
pub const max_boredom = 170

pub type Boredom = Int where 0 <= it <= max_boredom

// For how many beats the gesture keeps this spectator's eyes on the dummy.
pub fn Spectator.hold(self, gesture: Gesture, boredom: Boredom) -> Size {
  span = gesture.span + @lingers + if gesture == @favorite { favorite_bonus } else { 0 }
  span * max(patience - boredom, 0) / patience
}

// How bored with the gesture this spectator is after seeing it once more.
pub fn Spectator.boredom_after(self, gesture: Gesture, boredom: Boredom) -> Boredom {
  claim result > boredom or result == max_boredom

  wear = if gesture == @peeve { gesture.wear * 3 / 2 } else { gesture.wear }
  min(boredom + wear, max_boredom)
}

// **Gestures wear thin.** A fresh gesture holds anyone for long enough to be aimed at a letter. Any
// boredom shortens that, and more boredom never lengthens it.
pub proof fn gestures_wear_thin(who: Spectator, gesture: Gesture, less: Boredom, more: Boredom) {
  require less < more

  claim who.hold(gesture, 0) >= 7
  claim who.hold(gesture, more) < who.hold(gesture, 0)
  claim who.hold(gesture, more) <= who.hold(gesture, less)
}

test "a favorite gesture holds for longer, and a peeve bores sooner" {
  expect Spectator.ada.hold(:kick, 0) == 16 and Spectator.finn.hold(:kick, 0) == 20
  expect Spectator.ada.boredom_after(:kick, 0) == 127
  expect Spectator.finn.boredom_after(:kick, 0) == 85
}

test "a hold shrinks in step with the patience that's left" {
  expect Spectator.ada.hold(:kick, 70) == 8
  expect each(Spectator.all).hold(each(Gesture.all), each(140, 170)) == 0
}
