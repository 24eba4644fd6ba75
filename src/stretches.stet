// What it means for one outage to be long enough. Only claims use this. For each second of a day,
// `down` says whether filing was down, and `counts` whether the second counts toward a threshold.

// Whether filing was down from `from` up to `until`, and at least `seconds` of that counts.
pub spec fn is_outage(down: [Bool], counts: [Bool], seconds: Int, from: Int, until: Int) -> Bool {
  0 <= from <= until <= min(down.size, counts.size)
    and (every second in from..until { down[second] })
    and counts[from..until].count_of(true) >= seconds
}

pub spec fn has_outage(down: [Bool], counts: [Bool], seconds: Int) -> Bool {
  any from: Int, until: Int { is_outage(down, counts, seconds, from, until) }
}

// Whether `most` is the most that any one outage counts, or 0 if there's none.
pub spec fn is_most(down: [Bool], counts: [Bool], most: Int) -> Bool {
  every seconds: Int { has_outage(down, counts, seconds) == (seconds <= most) }
}

// More downtime never shortens an outage.
pub proof fn outage_remains(less: [Bool], more: [Bool], counts: [Bool], seconds: Int) {
  require less.size == more.size, every second, is_down in less { not is_down or more[second] }
  claim if has_outage(less, counts, seconds) { has_outage(more, counts, seconds) }
}
