// These tests keep the game in balance: skill can win it, and the lazy ways can't.
import ./performance { Performance }
import ./spectator { Gesture, Spectator }

const runs_kept = 200

fn total_boredom(run: Performance) -> Int {
  Spectator.all.sum(who => Gesture.all.sum(gesture => run.audience.boredom(who, gesture)))
}

// Searches for a good run by a player who presses when a marked letter is one beat from being next.
fn fewest_slips(take script: Script, gestures: [Gesture]) -> Int {
  var runs: List<Performance> = [Performance(Frozen.of(script))]
  while not runs[0].is_over() {
    if runs[0].script.is_marked(runs[0].beat() + 1) {
      runs.sort_by(run => (run.slips.size + exposed(run), total_boredom(run)))
      runs.truncate(runs_kept)
      for index in 0..runs.size {
        if runs[index].audience.shortest_hold() > 1 { continue }
        for gesture in gestures {
          var branch = copy runs[index]
          branch.make(gesture)
          runs.push(branch)
        }
      }
    }

    for edit run in runs { run.speak() }
  }

  runs.map(run => run.slips.size).sorted()[0]
}

// Counts a slip that can't be avoided any more, so that the search doesn't prefer such a run.
fn exposed(run: Performance) -> Int {
  if run.script.is_marked(run.beat()) and not run.audience.watchers().is_empty() { 1 } else { 0 }
}

test "every supplied script can be performed without a slip" {
  for script in scripts() { expect fewest_slips(script, Gesture.all) == 0 }
}

test "after the first script, one gesture isn't enough" {
  gesture = each(Gesture.all)
  for script in scripts()[1..] { expect fewest_slips(script, [gesture]) >= 5 }
}

test "mashing the keys gives away most of the marked letters" {
  period = each(1, 2, 5, 8)
  for script in scripts() {
    var run = Performance(Frozen.of(script))
    while not run.is_over() {
      if run.beat() % period == 0 { run.make(Gesture.all[(run.beat() / period).floor_mod(3)]) }
      run.speak()
    }

    expect run.slips.size * 2 > script.marked_count
  }
}
