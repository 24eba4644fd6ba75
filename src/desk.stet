// Carries out the staff's requests.
import cores
import semaphore
import time
import ./calendar
import ./config { Config }
import ./findings
import ./journal { Journal }
import ./needs { Evidence }
import ./protocol { Answer, Refusal, Reply, Request, refusal }
import ./timelines { Span }
import ./wording

// Requests take turns, so that none sees the records while another is changing them.
pub shared port Turns = semaphore.Semaphore

pub data Desk { court: Config, journal: Journal }

pub fn Desk.respond(self, request: Request, user: Int) -> Reply {
  Reply.done(semaphore.with_permit(Turns, () => @answer(request))) catch e {
    if e is Refusal(refused) { return :error(refused.reason) }
    Log.line("a request from user {user} failed: {e}")
    Reply.error("the request failed: {e}")
  }
}

fn Desk.answer(self, request: Request) -> Answer {
  match request {
    :preview(day) => Answer {
      text: "PREVIEW, NOT AN ISSUED STATEMENT\n\n{@findings_text(day.date)}",
    }
  }
}

fn Desk.day_span(self, date: time.Date) -> Span {
  calendar.day_span(@court.zone, date) else fail refusal("{date} is out of range")
}

// What the records say about a day, as they stand now.
fn Desk.findings_text(self, date: time.Date) -> Text {
  day = @day_span(date)
  rules = @court.rules_on(date) else fail refusal("the court had no rules in force on {date}")

  var evidence: Evidence = Map()
  for component in rules.filing().components() {
    evidence[component] = @journal.timeline(component, day)
  }

  // Probes have to stay on time while this runs.
  court = @court
  cores.compute(() => {
    wording.of_findings(court, date, rules, findings.of_day(day, court.zone, rules, evidence))
  }) else fail NoAnswer {}
}
