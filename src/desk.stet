// Carries out the staff's requests. This file takes each one in turn, and its parts do the work.
part desk/declaring, desk/issuing, desk/losses

import semaphore
import time
import ./archive { Archive }
import ./background
import ./calendar
import ./config { Config, Line, Rules }
import ./day_readings { DayReadings }
import ./entries { Entry, Signature }
import ./facts { Facts }
import ./findings
import ./inventory { Inventories, Inventory, Scope }
import ./journal { Journal }
import ./ledger { Ledger }
import ./probes
import ./protocol { Answer, Declaration, Refusal, Reply, Request, refusal }
import ./read_back/entry_list
import ./read_back/headings
import ./read_back/layout { Document }
import ./tenure { Tenure }
import ./timelines { Instant, Span }
import ./wording

// Requests take turns, so that none sees the records while another is changing them.
pub shared port Turns = semaphore.Semaphore

pub data Desk {
  court: Config,
  tenure: Tenure,
  journal: Journal,
  inventories: Inventories,
  ledger: Ledger,
  archive: Archive,
}

pub fn Desk.respond(self, request: Request, user: Int) -> Reply {
  Reply.done(semaphore.with_permit(Turns, () => @answer_if_held(request, user))) catch e {
    if e is Refusal(refused) { return :error(refused.reason) }
    Log.line("a request from user {user} failed: {e}")
    Reply.error("the request failed: {e}")
  }
}

fn Desk.answer_if_held(self, request: Request, user: Int) -> Answer {
  // Nobody is given an answer unless the data folder was the recorder's own, before and after.
  claim before Desk.answer(_, _, _) { Tenure.check returned _ }
  claim if succeeds {
    after Desk.answer(_, _, _) returned _ { Tenure.check returned _ }
  }

  @tenure.check()
  answer = @answer(request, user)
  @tenure.check()
  answer
}

fn Desk.answer(self, request: Request, user: Int) -> Answer {
  // A document is only issued as its day's next, going by an archive that has just been checked.
  claim before Archive.issue(_, date, number, _) {
    last Archive.documents(_, checked) returned issued and checked == date and number == issued.size
  }

  // It has that day's findings, as they stand, by the whole ledger.
  claim before Archive.issue(_, date, _, document) {
    last Desk.findings_text(_, judged, _, declared) returned text
      and judged == date
      and last Ledger.entries returned declared
      and document.findings == text
  }

  // The readings that it was judged on are all of the day's, and were kept first.
  claim before Archive.issue(_, date, _, _) {
    last Desk.findings_text(_, _, readings, _) returned _
      and (any day_readings.gather(_, _, day, only) returned found {
        found == readings and day == date and only is none
      })
      and Desk.keep(_, date, readings) returned _
  }

  // An entry is dated by the recorder's clock, so nobody can claim to have given notice.
  claim before Ledger.add(_, _, _, made) {
    made.user == user and last now returned at and made.at == at
  }

  claim before Ledger.end(_, _, ending) { ending.made.user == user }
  claim before Ledger.withdraw(_, _, made) { made.user == user }
  claim before Desk.amend(_, _, made) { made.user == user }

  match request {
    :preview(day) => @preview(day.date)
    :statement(day) => @statement(day.date, user)
    :amend(amendment) => @amend(amendment.date, sign(user, amendment.reason))
    :maintenance(declared) => @receipt(@declare_maintenance(declared, user))
    :correct(correction) => @receipt(@correct(correction, user))
    :end(ending) => @receipt(@end(ending, user))
    :withdraw(withdrawal) =>
      @receipt(@ledger.withdraw(withdrawal.number, sign(user, withdrawal.reason)))
    :entries => Answer { text: entry_list.of_entries(@court.time_zone, @ledger.entries()) }
  }
}

fn sign(user: Int, reason: Line) -> Signature { Signature { at: now(), user, reason } }

fn now() -> Instant {
  claim if succeeds {
    last Clock.now returned moment and result == moment.seconds()
  }

  Instant.of(Clock.now().seconds()) else fail refusal("the recorder's date is out of range")
}
