// Assesses a short day against 3 seconds of downtime from second 2 up to second 8. In the drawing,
// + is available, - is unavailable, ? is unobserved, and m is unavailable but excused.
fn verdict(drawing: Str) -> Verdict {
  var day = List<Second>()
  for clock, mark in drawing.bytes.first_items(10) {
    state: State = match mark {
      '+' => :available
      '?' => :unobserved
      else => :unavailable
    }

    day.push(Second { state, clock, is_excused: mark == 'm' })
  }

  Threshold { from: 2, until: 8, seconds: 3 }.assess(day).verdict
}

test verdict {
  "++-+-++-++" => :reached
  "++-++++-++" => :not_reached
  "---++++---" => :not_reached
  "++-+?++-++" => :undetermined
  "??-++++-??" => :not_reached
  "??????????" => :undetermined
  "??---?????" => :reached
  "++mmmm--++" => :not_reached
  ""           => :not_reached
}

test overall {
  [:not_reached, :reached]      => :reached
  [:undetermined, :reached]     => :reached
  [:not_reached, :undetermined] => :undetermined
  [:not_reached, :not_reached]  => :not_reached
}
