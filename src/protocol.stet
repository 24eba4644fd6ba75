// What goes over the socket: a line of JSON each way, on a connection of its own.
import format
import json { Json }
import time
import ./config { Line }
import ./needs { State }

pub type Request =
  | preview(Day)
  | statement(Day)
  | amend(Amendment)
  | maintenance(Declaration)
  | correct(Correction)
  | end(Ending)
  | withdraw(Withdrawal)
  | entries

pub data Day { date: time.Date }
pub data Amendment { date: time.Date, reason: Line }

// The times are as staff typed them, since only the recorder knows the court's time zone.
pub data Declaration { from: Text, until: Text, reason: Line }
pub data Correction { component: Text, state: State, declared: format.Flat<Declaration> }
pub data Ending { number: Int, at: Text, reason: Line }
pub data Withdrawal { number: Int, reason: Line }

pub Request is Json { tag = :member("command") }

// `warning` is for the person who asked, and isn't part of the document in `text`.
pub data Answer { text: Text, warning: Text? = none }
pub type Reply = done(Answer) | error(Text)
pub Reply is Json

// The failure of a request that can't be granted as it stands. Nothing was changed.
pub data Refusal { reason: Text }

pub Refusal is Shown {
  fn text(self) -> Text { @reason }
}

pub fn refusal(reason: Str) -> Refusal { Refusal { reason } }
