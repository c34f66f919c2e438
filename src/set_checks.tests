// Checks that every design of suppression set has to pass.
import random
import ./bucket { Millis }
import ./suppression { Heard, SuppressionSet }

// Some are prefixes of others, as a=1 is of a=10.
pub const answers: List<Text> = List.filled_by(256, n => "a={n}")

// Adds random answers to an empty set, and compares its lookups with a plain record of everything.
// The clock moves in fits and starts, so that the set both grows and shrinks.
pub fn check_against_history(take set: any SuppressionSet, window_ms: Millis, seed: u32) {
  var rng = random.new(seed), history = Map<(Int, Int), Int>(), now = 0
  variety = rng.between(1, answers.size)
  for _ in 0..600 {
    now += if rng.below(200) == 0 { window_ms } else { Int(rng.below(4) == 0) }
    added = (rng.below(3), rng.below(variety))
    set.add(Heard { interface: added.0, answer: answers[added.1].bytes, time: now })
    history[added] = now

    for key in [added, (rng.below(3), rng.below(variety))] {
      found = set.last_heard(key.0, answers[key.1])
      may_forget = history.get(key) is some(time) and time + window_ms < now
      expect found == history.get(key) or (may_forget and found is none)
    }
  }
}
