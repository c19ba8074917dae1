// What a practice is set against: the performance's slips in the same passage, unless that ended
// with a marked letter of the passage still unspoken.
import ./performance { Performance }

pub type Comparison = slips(Size) | ended_early

pub fn for_practice(practice: Performance, performance: Performance) -> Comparison {
  // **A fair comparison.** There's a count to beat exactly when the performance spoke every marked
  // letter of the passage.
  claim (result is :slips(_)) == every at in practice.passage.start()..practice.passage.end {
    if performance.script.is_marked(at) { at < performance.beat() }
  }

  passage = practice.passage
  for at in max(passage.start(), performance.beat())..passage.end {
    if performance.script.is_marked(at) { return :ended_early }
  }

  :slips(performance.slips_in(passage.start(), passage.end).size)
}
