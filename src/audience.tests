fn Audience.holds(self) -> List<Int> { Spectator.all.map(who => @hold_left(who)) }

fn holds_after(first: Gesture, rest: Int, second: Gesture) -> List<Int> {
  var audience = Audience(0)
  audience.see(first)
  audience.wait_until(rest)
  audience.see(second)
  audience.holds()
}

test "everyone starts by watching the performer" {
  expect Audience(each(-5, 0)).watchers() == Spectator.all
}

test "a gesture draws every eye, and they come back one by one" {
  var audience = Audience(0)
  audience.see(:head_turn)
  audience.wait_until(9)
  expect audience.watchers().is_empty()
  audience.pass_beat()
  expect audience.watchers() == [:ada, :finn]
  audience.wait_until(16)
  expect audience.watchers() == [:ada, :bert, :cleo, :enzo, :finn]
  audience.pass_beat()
  expect audience.watchers() == Spectator.all
}

test "each spectator tires of a repeated gesture at their own rate, and recovers with rest" {
  expect holds_after(:kick, 20, :kick) == [3, 4, 9, 10, 11, 10]
  expect holds_after(:kick, 85, :kick) == [11, 12, 17, 19, 21, 20]
  expect holds_after(:kick, 127, :kick) == [16, 18, 17, 19, 21, 20]
}

test "tiring of one gesture leaves the others fresh" {
  expect holds_after(:head_turn, 20, :kick) == [16, 18, 17, 19, 21, 20]
}

test "a short gesture doesn't cut off a long one, or add to it" {
  expect holds_after(:kick, 0, :eyebrow_lift) == [16, 18, 17, 19, 21, 20]
}

test "a gesture that's done to death draws nobody" {
  var audience = Audience(0)
  gesture = each(Gesture.all)
  for _ in 0..20 {
    audience.wait_until(audience.beat + 5)
    audience.see(gesture)
  }

  expect audience.watchers() == Spectator.all
}
