// What staff have declared, and how it bears on a day.
import ./config { Line, Rules }
import ./timelines { Instant, Span }

// Who did something, when and why.
pub data Signature { at: Instant, user: Int, reason: Line }

pub type Kind = maintenance

// An entry that was withdrawn has no effect, but statements still show it.
pub data Entry {
  number: Int,
  kind: Kind,
  span: Span,
  made: Signature,
  withdrawn: Signature? = none,
}

pub fn Entry.is_excused(self, rules: Rules) -> Bool {
  @kind is :maintenance
    and @withdrawn is none
    and rules.excuses_maintenance
    and @made.at + rules.notice_seconds < @span.from
}

// For each second of the day, whether it's left out of the thresholds.
pub fn excused_seconds(entries: [Entry], rules: Rules, day: Span) -> List<Bool> {
  claim result.size == day.size()

  // Nothing that staff declare can excuse a second that has already begun.
  claim every second in 0..day.size() {
    if result[second] {
      rules.excuses_maintenance and any entry in entries {
        entry.kind is :maintenance
          and entry.withdrawn is none
          and entry.made.at < day.from + second
          and entry.span.from <= day.from + second < entry.span.until
      }
    }
  }

  timelines.coverage(entries.filter(entry => entry.is_excused(rules)).map(entry => entry.span), day)
}
