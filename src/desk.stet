// Carries out the staff's requests.
import semaphore
import time
import ./archive { Archive, Document }
import ./background
import ./calendar
import ./config { Config, Line, Rules }
import ./day_readings { DayReadings }
import ./entries { Entry, Signature }
import ./facts { Facts }
import ./findings
import ./inventory { Inventories, Inventory, Scope }
import ./journal { Journal }
import ./ledger { Ledger }
import ./probes
import ./protocol { Answer, Declaration, Refusal, Reply, Request, refusal }
import ./tenure { Tenure }
import ./timelines { Instant, Span }
import ./wording

// Requests take turns, so that none sees the records while another is changing them.
pub shared port Turns = semaphore.Semaphore

pub data Desk {
  court: Config,
  tenure: Tenure,
  journal: Journal,
  inventories: Inventories,
  ledger: Ledger,
  archive: Archive,
}

pub fn Desk.respond(self, request: Request, user: Int) -> Reply {
  Reply.done(semaphore.with_permit(Turns, () => @answer_if_held(request, user))) catch e {
    if e is Refusal(refused) { return :error(refused.reason) }
    Log.line("a request from user {user} failed: {e}")
    Reply.error("the request failed: {e}")
  }
}

fn Desk.answer_if_held(self, request: Request, user: Int) -> Answer {
  // Nobody is given an answer unless the data folder was the recorder's own, before and after.
  claim before Desk.answer(_, _, _) { Tenure.check returned _ }
  claim if succeeds {
    after Desk.answer(_, _, _) returned _ { Tenure.check returned _ }
  }

  @tenure.check()
  answer = @answer(request, user)
  @tenure.check()
  answer
}

fn Desk.answer(self, request: Request, user: Int) -> Answer {
  // A document is only issued as its day's next, going by an archive that has just been checked.
  claim before Archive.issue(_, date, number, _) {
    last Archive.documents(_, checked) returned issued and checked == date and number == issued.size
  }

  // It has that day's findings, as they stand, by the whole ledger.
  claim before Archive.issue(_, date, _, document) {
    last Desk.findings_text(_, judged, _, declared) returned text
      and judged == date
      and last Ledger.entries returned declared
      and document.findings == text
  }

  // The readings that it was judged on are all of the day's, and were kept first.
  claim before Archive.issue(_, date, _, _) {
    last Desk.findings_text(_, _, readings, _) returned _
      and (any day_readings.gather(_, _, day, only) returned found {
        found == readings and day == date and only is none
      })
      and Desk.keep(_, date, readings) returned _
  }

  // An entry is dated by the recorder's clock, so nobody can claim to have given notice.
  claim before Ledger.add(_, _, _, made) {
    made.user == user and last now returned at and made.at == at
  }

  claim before Ledger.end(_, _, ending) { ending.made.user == user }
  claim before Ledger.withdraw(_, _, made) { made.user == user }
  claim before Desk.amend(_, _, made) { made.user == user }

  match request {
    :preview(day) => @preview(day.date)
    :statement(day) => @statement(day.date, user)
    :amend(amendment) => @amend(amendment.date, sign(user, amendment.reason))
    :maintenance(declared) => @receipt(@declare_maintenance(declared, user))
    :correct(correction) => @receipt(@correct(correction, user))
    :end(ending) => @receipt(@end(ending, user))
    :withdraw(withdrawal) =>
      @receipt(@ledger.withdraw(withdrawal.number, sign(user, withdrawal.reason)))
    :entries => Answer { text: wording.of_entries(@court.time_zone, @ledger.entries()) }
  }
}

fn Desk.declare_maintenance(self, declared: Declaration, user: Int) -> Entry {
  // No reading was found for a second of it that's later than the time that it's dated by.
  claim before Ledger.add(_, _, entered, made) {
    any Journal.last_probed(_, searched, after) returned found {
      searched == entered and after <= made.at and (found else made.at) <= made.at
    }
  }

  span = @span_of(declared)
  began = now()
  probed = @journal.last_probed(span, after: began)

  // The clock is read again, since a right one has moved on with any probe that came meanwhile.
  made = sign(user, declared.reason)
  if made.at < began {
    fail refusal("the recorder's time has just gone back, so check the clock")
  }

  if probed is some(second) and second > made.at {
    fail refusal(
      "there's already a reading for {calendar.show(@court.time_zone, second)}, but the recorder's time "
        + "is {calendar.show(@court.time_zone, made.at)}, so check the clock"
    )
  }

  @ledger.add(:maintenance, span, made)
}

fn Desk.correct(self, request: protocol.Correction, user: Int) -> Entry {
  // What's entered is the correction that was asked for, and it's about the past.
  claim before Ledger.add(_, kind, entered, _) {
    kind == :correction(entries.Correction { component: request.component, state: request.state })
      and Desk.span_of(_, request.declared.value) returned entered
      and any now returned at { entered.until <= at }
  }

  fact = entries.Correction { component: request.component, state: request.state }
  if not @court.components.has(fact.component) { fail refusal("there's no component of that name") }

  declared = request.declared.value
  span = @span_of(declared)
  if span.until > now() { fail refusal("a correction can only be about the past") }
  @ledger.add(:correction(fact), span, sign(user, declared.reason))
}

fn Desk.end(self, request: protocol.Ending, user: Int) -> Entry {
  until = calendar.parse_instant(@court.time_zone, request.at) catch e {
    fail refusal("the new end {e.message}")
  }

  @ledger.end(request.number, entries.Ending { until, made: sign(user, request.reason) })
}

fn Desk.receipt(self, entry: Entry) -> Answer {
  Answer { text: wording.of_entries(@court.time_zone, [entry]) }
}

fn sign(user: Int, reason: Line) -> Signature { Signature { at: now(), user, reason } }

fn Desk.span_of(self, declared: Declaration) -> Span {
  from = calendar.parse_instant(@court.time_zone, declared.from) catch e {
    fail refusal("the start {e.message}")
  }

  until = calendar.parse_instant(@court.time_zone, declared.until) catch e {
    fail refusal("the end {e.message}")
  }

  if until <= from { fail refusal("the end has to be later than the start") }
  Span { from, until }
}

fn Desk.preview(self, date: time.Date) -> Answer {
  // It's judged on the readings of each component that the day's rules name, and the whole ledger.
  claim before Desk.findings_text(_, judged, readings, declared) {
    judged == date
      and last Ledger.entries returned declared
      and @court.rules_on(date) is some(rules)
      and any day_readings.gather(_, _, day, only) returned found {
        found == readings
          and day == date
          and only == rules.filing().components().union(rules.control_components())
      }
  }

  // A date that's out of range is refused as that, whatever its rules.
  _ = day_readings.day_span(@court, date)
  readings = day_readings.gather(@journal, @court, date, only: @rules_on(date).components())
  found = @findings_text(date, readings, @ledger.entries())
  Answer { text: "{wording.preview_heading(@spacing(date, readings))}\n\n{found}" }
}

// Issues the day's statement if it has none, and returns all that has been issued for it.
fn Desk.statement(self, date: time.Date, user: Int) -> Answer {
  issued = @archive.documents(date)
  latest = issued.last() else return @issue_statement(date, user)

  // What was issued stands, whatever has become of the records and the rules since.
  warning = @warning(date, latest) catch e { "this couldn't be compared with the records: {e}" }
  Answer { text: issued.map(document => document.text()).join("\n"), warning }
}

fn Desk.warning(self, date: time.Date, latest: Document) -> Text? {
  readings = day_readings.gather(@journal, @court, date)
  declared = match @check_records(date, latest, readings) {
    :intact(all) => all
    :lost(advice) => return advice
  }

  if @findings_text(date, readings, declared) == latest.findings { return none }
  "the findings for {date} have changed since this was issued, so it needs an amendment"
}

// The ledger's entries, if all that a document rests on is still there, or else what to restore.
type Records = intact(List<Entry>) | lost(Text)

fn Desk.check_records(self, date: time.Date, document: Document, readings: DayReadings) -> Records {
  claim if succeeds and result is :intact(declared) {
    last Ledger.entries returned declared
      and Desk.lost_readings(_, date, document, readings) returned none
      and Desk.lost_entries(_, date, document, declared) returned none
  }

  of_readings = @lost_readings(date, document, readings)
  declared = @ledger.entries() catch e {
    // A ledger that can't be used mustn't hide lost readings. Other requests report the ledger, but
    // only this check reports them.
    if of_readings is some(advice) { return :lost(advice) }
    fail e
  }

  match (of_readings, @lost_entries(date, document, declared)) {
    (none, none) => :intact(declared)
    (some(advice), none) | (none, some(advice)) => :lost(advice)
    (some(first), some(second)) => :lost("{first}, and {second}")
  }
}

// Says what to restore, if the document lists something that the ledger no longer has.
fn Desk.lost_entries(self, date: time.Date, document: Document, declared: List<Entry>) -> Text? {
  claim if succeeds {
    (result is none)
      == wording.lost_entries(document.findings, @court.time_zone, declared).is_empty()
  }

  time_zone = @court.time_zone
  lost = background.compute(() => wording.lost_entries(document.findings, time_zone, declared))
  if lost.is_empty() { return none }
  "records of {lost.join(", ")} have been lost since {date} was last issued, so restore the ledger, "
    + "{@ledger.file().display()}, with its seals"
}

// Says what to restore, if the document rests on a reading that the day no longer has.
fn Desk.lost_readings(self, date: time.Date, document: Document, readings: DayReadings) -> Text? {
  claim if succeeds and result is none and document.inventory() is some(cited) {
    Inventory.checksum(readings.inventory) returned cited
      or any split(earlier, day, scope) returned parts {
        Inventories.load(_, date, cited) returned earlier
          and day == readings.day()
          and scope == readings.scope
          and (any lost_between(had, later) returned lost {
            lost.is_empty() and had == parts.inside and later == readings.inventory
          })
          and any lost_between(had, later) returned lost {
            lost.is_empty() and had == parts.outside and Journal.reread(_, had) returned later
          }
      }
  }

  checksum = try document.inventory()
  if checksum == background.compute(() => readings.inventory.checksum()) { return none }

  // If the controls, the margin or the time zone have changed, the day's scope may not have all
  // that the document rests on. Only the rest is read afresh, so what's judged is what's checked.
  parts = split(@inventories.load(date, checksum), readings.day(), readings.scope)
  lost = lost_between(parts.inside, readings.inventory)
    + lost_between(parts.outside, @journal.reread(parts.outside))

  if lost.is_empty() { return none }
  files = Set.of(lost)
    .map(source => "{@journal.file(source.date, source.component).display()}")
    .join(", ")
  "readings have been lost or damaged since {date} was last issued, so restore {files}"
}

// An earlier inventory's readings, by whether they're in the day's scope as it is now.
data Parts { inside: Inventory, outside: Inventory }

fn split(earlier: Inventory, day: Span, scope: Scope) -> Parts {
  claim if succeeds {
    result.inside == earlier.part(day, scope, true)
      and result.outside == earlier.part(day, scope, false)
  }

  background.compute(() => Parts {
    inside: earlier.part(day, scope, true),
    outside: earlier.part(day, scope, false),
  })
}

fn lost_between(earlier: Inventory, later: Inventory) -> List<inventory.Source> {
  claim if succeeds { result == later.lost_since(earlier) }

  background.compute(() => later.lost_since(earlier))
}

// Makes the readings and their inventory durable, and returns its checksum for a document to cite.
fn Desk.keep(self, date: time.Date, readings: DayReadings) -> Text {
  @journal.sync(readings.inventory)
  @inventories.keep(date, readings.inventory)
}

fn Desk.issue_statement(self, date: time.Date, user: Int) -> Answer {
  // A day that isn't over would be fixed for good with its last hours unobserved, and one whose
  // controls' reach isn't with its last failures set aside.
  claim before Archive.issue(_, _, _, _) {
    calendar.day_span(@court.time_zone, date) is some(day)
      and @court.rules_on(date) is some(rules)
      and last day_readings.gather(_, _, date, _) returned readings
      and any now returned at {
        at >= day.until + rules.margin_seconds and at >= readings.scope.reach.until
      }
  }

  // What staff are given is what was issued.
  claim if succeeds {
    any Archive.issue(_, day, _, document) returned _ {
      day == date and result.text == document.text()
    }
  }

  asked = now()
  readings = day_readings.gather(@journal, @court, date)
  @check_settled(date, readings.scope, asked)
  document = Document {
    findings: @findings_text(date, readings, @ledger.entries()),
    heading: wording.statement_heading(
      @court.time_zone,
      date,
      @keep(date, readings),
      now(),
      user,
      @spacing(date, readings),
    ),
  }

  @archive.issue(date, 0, document)
  Answer { text: document.text() }
}

// Fails unless the probes of the scope's last second were in by `asked`, before any were read.
fn Desk.check_settled(self, date: time.Date, scope: Scope, asked: Instant) {
  settling = probes.settling_time(@court.schedule).seconds()
  ready = Instant.of(scope.reach.until + settling) else fail refusal("{date} is out of range")
  if asked < ready {
    fail refusal(
      "{date} can't be issued until {calendar.show(@court.time_zone, ready)}, so try preview"
    )
  }
}

// It's safe to try this again after a failure, since the same findings aren't issued twice in a
// row.
fn Desk.amend(self, date: time.Date, made: Signature) -> Answer {
  // The readings and the entries that it's judged on have lost nothing since the document before
  // it.
  claim before Archive.issue(_, _, _, _) {
    last Archive.documents(_, date) returned issued
      and issued.last() is some(latest)
      and last Desk.findings_text(_, date, readings, declared) returned _
      and readings.are_of(@court, date)
      and Desk.lost_readings(_, date, latest, readings) returned none
      and Desk.lost_entries(_, date, latest, declared) returned none
  }

  // What staff are given is what was issued.
  claim if succeeds {
    any Archive.issue(_, day, _, document) returned _ {
      day == date and result.text == document.text()
    }
  }

  issued = @archive.documents(date)
  latest = issued.last() else fail refusal("{date} has no statement to amend")

  // The readings and the entries that are checked are the ones that are judged.
  asked = now()
  readings = day_readings.gather(@journal, @court, date)

  // The margin may have been added or lengthened since the statement waited for it.
  if not readings.scope.control_components.is_empty() {
    @check_settled(date, readings.scope, asked)
  }

  declared = match @check_records(date, latest, readings) {
    :intact(all) => all
    :lost(advice) => fail refusal(advice)
  }

  found = @findings_text(date, readings, declared)
  if found == latest.findings {
    fail refusal("the findings for {date} haven't changed since they were last issued")
  }

  kept = @keep(date, readings)
  heading = wording.amendment_heading(
    @court.time_zone,
    date,
    issued.size,
    latest.checksum(),
    kept,
    made,
    @spacing(date, readings),
  )
  document = Document { heading, findings: found }
  @archive.issue(date, issued.size, document)
  Answer { text: document.text() }
}

fn now() -> Instant {
  claim if succeeds {
    last Clock.now returned moment and result == moment.seconds()
  }

  Instant.of(Clock.now().seconds()) else fail refusal("the recorder's date is out of range")
}

fn Desk.rules_on(self, date: time.Date) -> Rules {
  @court.rules_on(date) else fail refusal("the court had no rules in force on {date}")
}

// How far apart the probes were that a day is judged by.
fn Desk.spacing(self, date: time.Date, readings: DayReadings) -> Size? {
  named = @rules_on(date).components()
  background.compute(() => readings.inventory.longest_reading(named))
}

// What the records say about a day, given its readings and the ledger's entries.
fn Desk.findings_text(self, date: time.Date, readings: DayReadings, declared: List<Entry>) -> Text {
  proved require readings.are_of(@court, date)

  // A date is judged on its own seconds and rules, those entries, and each component's readings.
  claim before describe(court, named, facts) {
    identical(court, @court)
      and named == date
      and calendar.day_span(@court.time_zone, date) == facts.day
      and identical(facts.time_zone, @court.time_zone)
      and @court.rules_on(date) == facts.rules
      and facts.ledger == declared
      and (every name in facts.rules.filing().components() {
        facts.probed.get(name) == readings.inventory.timeline(name, facts.day)
      })
      and (every control in facts.rules.controls {
        facts.around.failures.get(control.component)
          == readings.inventory.failures(control.component)
      })
      and facts.around.reach == day_readings.reach_of(readings.inventory, facts.rules)
      and every name in facts.rules.control_components() {
        facts.around.states.get(name) == readings.inventory.timeline(name, facts.around.reach)
      }
  }

  claim if succeeds { describe returned result }

  (court, rules) = (@court, @rules_on(date))
  background.compute(() => describe(court, date, readings.facts(court.time_zone, rules, declared)))
}

fn describe(court: Config, date: time.Date, facts: Facts) -> Text {
  claim before wording.of_findings(_, _, _, shown, shown_alone) {
    findings.reports(shown, facts)
      and shown == findings.of_day(facts)
      and shown_alone == findings.uncorrected(facts)
  }

  claim wording.of_findings returned result

  wording.of_findings(court, date, facts.rules, findings.of_day(facts), findings.uncorrected(facts))
}
