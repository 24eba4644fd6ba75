// Previews a day's findings, and issues its statement and amendments.
part of desk

fn Desk.preview(self, date: time.Date) -> Answer {
  // It's judged on the readings of each component that the day's rules name, and the whole ledger.
  claim before Desk.findings_text(_, judged, readings, declared) {
    judged == date
      and last Ledger.entries returned declared
      and @court.rules_on(date) is some(rules)
      and any day_readings.gather(_, _, day, only) returned found {
        found == readings
          and day == date
          and only == rules.filing().components().union(rules.control_components())
      }
  }

  // A date that's out of range is refused as that, whatever its rules.
  _ = day_readings.day_span(@court, date)
  readings = day_readings.gather(@journal, @court, date, only: @rules_on(date).components())
  found = @findings_text(date, readings, @ledger.entries())
  Answer { text: "{headings.of_preview(@spacing(date, readings))}\n\n{found}" }
}

// Issues the day's statement if it has none, and returns all that has been issued for it.
fn Desk.statement(self, date: time.Date, user: Int) -> Answer {
  issued = @archive.documents(date)
  latest = issued.last() else return @issue_statement(date, user)

  // What was issued stands, whatever has become of the records and the rules since.
  warning = @warning(date, latest) catch e { "this couldn't be compared with the records: {e}" }
  Answer { text: issued.map(document => document.text()).join("\n"), warning }
}

fn Desk.warning(self, date: time.Date, latest: Document) -> Text? {
  readings = day_readings.gather(@journal, @court, date)
  declared = match @check_records(date, latest, readings) {
    :intact(all) => all
    :lost(advice) => return advice
  }

  if @findings_text(date, readings, declared) == latest.findings { return none }
  "the findings for {date} have changed since this was issued, so it needs an amendment"
}

fn Desk.issue_statement(self, date: time.Date, user: Int) -> Answer {
  // A day that isn't over would be fixed for good with its last hours unobserved, and one whose
  // controls' reach isn't with its last failures set aside.
  claim before Archive.issue(_, _, _, _) {
    calendar.day_span(@court.time_zone, date) is some(day)
      and @court.rules_on(date) is some(rules)
      and last day_readings.gather(_, _, date, _) returned readings
      and any now returned at {
        at >= day.until + rules.margin_seconds and at >= readings.scope.reach.until
      }
  }

  // What staff are given is what was issued.
  claim if succeeds {
    any Archive.issue(_, day, _, document) returned _ {
      day == date and result.text == document.text()
    }
  }

  asked = now()
  readings = day_readings.gather(@journal, @court, date)
  @check_settled(date, readings.scope, asked)
  document = Document {
    findings: @findings_text(date, readings, @ledger.entries()),
    heading: headings.of_statement(
      @court.time_zone,
      date,
      @keep(date, readings),
      now(),
      user,
      @spacing(date, readings),
    ),
  }

  @archive.issue(date, 0, document)
  Answer { text: document.text() }
}

// Fails unless the probes of the scope's last second were in by `asked`, before any were read.
fn Desk.check_settled(self, date: time.Date, scope: Scope, asked: Instant) {
  settling = probes.settling_time(@court.schedule).seconds()
  ready = Instant.of(scope.reach.until + settling) else fail refusal("{date} is out of range")
  if asked < ready {
    fail refusal(
      "{date} can't be issued until {calendar.show(@court.time_zone, ready)}, so try preview"
    )
  }
}

// It's safe to try this again after a failure, since the same findings aren't issued twice in a
// row.
fn Desk.amend(self, date: time.Date, made: Signature) -> Answer {
  // The readings and the entries that it's judged on have lost nothing since the document before
  // it.
  claim before Archive.issue(_, _, _, _) {
    last Archive.documents(_, date) returned issued
      and issued.last() is some(latest)
      and last Desk.findings_text(_, date, readings, declared) returned _
      and readings.are_of(@court, date)
      and Desk.lost_readings(_, date, latest, readings) returned none
      and Desk.lost_entries(_, date, latest, declared) returned none
  }

  // What staff are given is what was issued.
  claim if succeeds {
    any Archive.issue(_, day, _, document) returned _ {
      day == date and result.text == document.text()
    }
  }

  issued = @archive.documents(date)
  latest = issued.last() else fail refusal("{date} has no statement to amend")

  // The readings and the entries that are checked are the ones that are judged.
  asked = now()
  readings = day_readings.gather(@journal, @court, date)

  // The margin may have been added or lengthened since the statement waited for it.
  if not readings.scope.control_components.is_empty() {
    @check_settled(date, readings.scope, asked)
  }

  declared = match @check_records(date, latest, readings) {
    :intact(all) => all
    :lost(advice) => fail refusal(advice)
  }

  found = @findings_text(date, readings, declared)
  if found == latest.findings {
    fail refusal("the findings for {date} haven't changed since they were last issued")
  }

  kept = @keep(date, readings)
  heading = headings.of_amendment(
    @court.time_zone,
    date,
    issued.size,
    latest.checksum(),
    kept,
    made,
    @spacing(date, readings),
  )
  document = Document { heading, findings: found }
  @archive.issue(date, issued.size, document)
  Answer { text: document.text() }
}

// Makes the readings and their inventory durable, and returns its checksum for a document to cite.
fn Desk.keep(self, date: time.Date, readings: DayReadings) -> Text {
  @journal.sync(readings.inventory)
  @inventories.keep(date, readings.inventory)
}

fn Desk.rules_on(self, date: time.Date) -> Rules {
  @court.rules_on(date) else fail refusal("the court had no rules in force on {date}")
}

// How far apart the probes were that a day is judged by.
fn Desk.spacing(self, date: time.Date, readings: DayReadings) -> Size? {
  named = @rules_on(date).components()
  background.compute(() => readings.inventory.longest_reading(named))
}

// What the records say about a day, given its readings and the ledger's entries.
fn Desk.findings_text(self, date: time.Date, readings: DayReadings, declared: List<Entry>) -> Text {
  proved require readings.are_of(@court, date)

  // A date is judged on its own seconds and rules, those entries, and each component's readings.
  claim before describe(court, named, facts) {
    identical(court, @court)
      and named == date
      and calendar.day_span(@court.time_zone, date) == facts.day
      and identical(facts.time_zone, @court.time_zone)
      and @court.rules_on(date) == facts.rules
      and facts.ledger == declared
      and (every name in facts.rules.filing().components() {
        facts.probed.get(name) == readings.inventory.timeline(name, facts.day)
      })
      and (every control in facts.rules.controls {
        facts.around.failures.get(control.component)
          == readings.inventory.failures(control.component)
      })
      and facts.around.reach == day_readings.reach_of(readings.inventory, facts.rules)
      and every name in facts.rules.control_components() {
        facts.around.states.get(name) == readings.inventory.timeline(name, facts.around.reach)
      }
  }

  claim if succeeds { describe returned result }

  (court, rules) = (@court, @rules_on(date))
  background.compute(() => describe(court, date, readings.facts(court.time_zone, rules, declared)))
}

fn describe(court: Config, date: time.Date, facts: Facts) -> Text {
  claim before wording.of_findings(_, _, _, shown, shown_alone) {
    findings.reports(shown, facts)
      and shown == findings.of_day(facts)
      and shown_alone == findings.uncorrected(facts)
  }

  claim wording.of_findings returned result

  wording.of_findings(court, date, facts.rules, findings.of_day(facts), findings.uncorrected(facts))
}
