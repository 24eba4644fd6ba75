// Takes the staff's entries, and checks each against the recorder's clock and its readings.
part of desk

fn Desk.declare_maintenance(self, declared: Declaration, user: Int) -> Entry {
  // No reading was found for a second of it that's later than the time that it's dated by.
  claim before Ledger.add(_, _, entered, made) {
    any Journal.last_probed(_, searched, after) returned found {
      searched == entered and after <= made.at and (found else made.at) <= made.at
    }
  }

  span = @span_of(declared)
  began = now()
  probed = @journal.last_probed(span, after: began)

  // The clock is read again, since a right one has moved on with any probe that came meanwhile.
  made = sign(user, declared.reason)
  if made.at < began {
    fail refusal("the recorder's time has just gone back, so check the clock")
  }

  if probed is some(second) and second > made.at {
    fail refusal(
      "there's already a reading for {calendar.show(@court.time_zone, second)}, but the recorder's time "
        + "is {calendar.show(@court.time_zone, made.at)}, so check the clock"
    )
  }

  @ledger.add(:maintenance, span, made)
}

fn Desk.correct(self, request: protocol.Correction, user: Int) -> Entry {
  // What's entered is the correction that was asked for, and it's about the past.
  claim before Ledger.add(_, kind, entered, _) {
    kind == :correction(entries.Correction { component: request.component, state: request.state })
      and Desk.span_of(_, request.declared.value) returned entered
      and any now returned at { entered.until <= at }
  }

  fact = entries.Correction { component: request.component, state: request.state }
  if not @court.components.has(fact.component) { fail refusal("there's no component of that name") }

  declared = request.declared.value
  span = @span_of(declared)
  if span.until > now() { fail refusal("a correction can only be about the past") }
  @ledger.add(:correction(fact), span, sign(user, declared.reason))
}

fn Desk.end(self, request: protocol.Ending, user: Int) -> Entry {
  until = calendar.parse_instant(@court.time_zone, request.at) catch e {
    fail refusal("the new end {e.message}")
  }

  @ledger.end(request.number, entries.Ending { until, made: sign(user, request.reason) })
}

fn Desk.receipt(self, entry: Entry) -> Answer {
  Answer { text: entry_list.of_entries(@court.time_zone, [entry]) }
}

fn Desk.span_of(self, declared: Declaration) -> Span {
  from = calendar.parse_instant(@court.time_zone, declared.from) catch e {
    fail refusal("the start {e.message}")
  }

  until = calendar.parse_instant(@court.time_zone, declared.until) catch e {
    fail refusal("the end {e.message}")
  }

  if until <= from { fail refusal("the end has to be later than the start") }
  Span { from, until }
}
