// A short day. In the drawing, + is available, - is unavailable and ? is unobserved. Excused
// seconds are w if they're available, m if they're unavailable, and u if they're unobserved.
fn drawn(drawing: Str) -> List<Second> {
  var day = List<Second>()
  for clock, mark in drawing.bytes.first_items(10) {
    state: State = match mark {
      '+' | 'w' => :available
      '?' | 'u' => :unobserved
      else => :unavailable
    }

    day.push(Second { state, clock, is_excused: mark.is_letter() })
  }

  day
}

const ordinary = Threshold { from: 2, until: 8, seconds: 3 }
const unbroken = Threshold { ..ordinary, is_unbroken: true }

fn verdict(drawing: Str) -> Verdict { ordinary.assess(drawn(drawing)).verdict }

test verdict {
  "++-+-++-++" => :reached
  "++-++++-++" => :not_reached
  "---++++---" => :not_reached
  "++-+?++-++" => :undetermined
  "??-++++-??" => :not_reached
  "??????????" => :undetermined
  "??---?????" => :reached
  "++mmmm--++" => :not_reached
  ""           => :not_reached
}

// The verdict, and the seconds that are counted as unavailable and as unobserved.
fn in_one_outage(drawing: Str) -> (Verdict, Int, Int) {
  found = unbroken.assess(drawn(drawing))
  (found.verdict, found.unavailable, found.unobserved)
}

test in_one_outage {
  "++---+++++" => (:reached, 3, 0)
  "++--+--+++" => (:not_reached, 2, 0)
  "++-+----++" => (:reached, 4, 0)
  "----++----" => (:not_reached, 2, 0)
  "----------" => (:reached, 6, 0)
  "++--mm-+++" => (:reached, 3, 0)
  "++-mmm-+++" => (:not_reached, 2, 0)
  "++--w--+++" => (:not_reached, 2, 0)
  "++--?--+++" => (:undetermined, 2, 1)
  "++--u--+++" => (:undetermined, 2, 0)
  "++-uuu-+++" => (:not_reached, 1, 0)
  "++--+??+++" => (:not_reached, 2, 2)
  "++-+???+++" => (:undetermined, 1, 3)
  "??---?????" => (:reached, 3, 3)
  "??????????" => (:undetermined, 0, 6)
  "++++++++++" => (:not_reached, 0, 0)
  ""           => (:not_reached, 0, 0)
}

test "when the hours come round twice, what filing did between them decides if it's one outage" {
  (between, verdict) =
    each(("--", Verdict.reached), ("-?", Verdict.undetermined), ("-+", Verdict.not_reached))

  expect unbroken.assess(drawn("++++++--{between}") + drawn("----++++++")).verdict == verdict
}

test overall {
  [:not_reached, :reached]      => :reached
  [:undetermined, :reached]     => :reached
  [:not_reached, :undetermined] => :undetermined
  [:not_reached, :not_reached]  => :not_reached
}
