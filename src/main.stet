// The command line.
import cli
import error
import exec
import format
import io
import json
import system
import time
import tzdata
import zone { Zone }
import ./archive
import ./config { Config, Line }
import ./daemon
import ./desk
import ./inventory
import ./journal
import ./ledger
import ./needs { State }
import ./protocol { Request }
import ./staff_socket
import ./tenure

// Apart from adding to the journal, saving the ledger and running the operator's probes, the
// program can only create files. So it has no way to replace, rename or remove an issued statement.
claim never uses files except [
  files.read,
  io.save_new,
  io.make_folders,
  io.make_private_folders,
  io.lock,
  io.sync,
  io.sync_all,
  journal.Journal.add,
  ledger.Ledger.save,
  exec.run,
]

// Documents, their inventories and seals, and the ledger's seals are all that it creates that way.
claim never uses io.save_new except [
  archive.Archive.create,
  inventory.Inventories.keep,
  ledger.Ledger.seal,
]

// The ledger only changes in those three ways.
claim never uses ledger.Ledger.save except [
  ledger.Ledger.add,
  ledger.Ledger.end,
  ledger.Ledger.withdraw,
]

// Nothing gets around the claims of `Desk.answer`, on a document's number and an entry's date.
claim never uses archive.Archive.issue except [desk.Desk.answer]
claim never uses ledger.Ledger.add except [desk.Desk.answer]
claim never uses desk.Desk.answer except [desk.Desk.answer_if_held]

// Records when a court's electronic filing was down, and issues a statement for each day.
data Invocation {
  socket: cli.File?,  // the recorder's socket, if it isn't /run/outages/socket
  action: Action,
}

type Action =
  | check(config: cli.File)      // check a configuration file
  | init(InitOptions)            // prepare a missing or empty folder for a new recorder
  | daemon(DaemonOptions)        // run the probes and answer requests, until stopped
  | preview(date: time.Date)     // show what the records say of a day, without issuing anything
  | statement(date: time.Date)   // show a day's statement and amendments, issuing it the first time
  | amend(date: time.Date, Why)  // issue a day's changed findings as its next amendment
  | maintenance(Declaration)     // declare a period of maintenance
  // say that a component was really available, unavailable or unobserved
  | correct(component: Text, state: State, Declaration)
  | end(number: Int, EndOptions)  // end maintenance before the time that was declared
  | withdraw(number: Int, Why)    // withdraw an entry
  | entries                       // list everything that staff have declared

data InitOptions {
  data: cli.File,  // where to keep the records
}

data DaemonOptions {
  config: cli.File,  // the probes and the court's rules
  data: cli.File,    // where to keep the records
}

data Declaration {
  from: Text,    // when it starts on the court's clock, as in 2027-01-06T22:00
  until: Text,   // when it ends
  reason: Line,  // why, as statements will show it
}

data EndOptions {
  at: Text,      // when it ends on the court's clock, as in 2027-01-06T23:30
  reason: Line,  // why, as statements will show it
}

data Why {
  reason: Line,  // why, as statements will show it
}

Invocation is cli.Cli { socket as "--socket PATH", action as "COMMAND" }
InitOptions is cli.Cli { data as "--data FOLDER" }
DaemonOptions is cli.Cli { config as "--config FILE", data as "--data FOLDER" }
Declaration is cli.Cli { from as "--from TIME", until as "--until TIME" }
EndOptions is cli.Cli { at as "--at TIME" }

// The system's zones come first, since its updates bring them any change in the law.
fn find_zone(name: Str) -> Zone? {
  zone.parse_tzif(system.time_zone_named(name)) else tzdata.load(name)
}

fn load_config(file: Path) -> Config {
  config.parse(io.read(file), find_zone, Clock.now()) catch json.Error(e) {
    // The error's own text hides names that came from the file, which the operator needs to see.
    fail error.other("{file.display()}: {e.path}: {e.reason}")
  }
}

fn Declaration.to_send(self) -> protocol.Declaration {
  protocol.Declaration { from: @from, until: @until, reason: @reason }
}

fn send(socket: Path, request: Request) -> u8 {
  match staff_socket.ask(socket, request) {
    :done(answer) => {
      io.write_stdout(answer.text)
      if answer.warning is some(warning) { io.print_error("outages: {warning}") }
      0
    }
    :error(reason) => {
      io.print_error("outages: {reason}")
      1
    }
  }
}

fn run(action: Action, socket: Path) -> u8 {
  match action {
    :check(file) => {
      _ = load_config(file.path())
      Console.print("The configuration is valid.")
      0
    }
    :init(options) => {
      tenure.prepare(options.data.path())
      Console.print("The data folder is ready.")
      0
    }
    :daemon(options) => {
      daemon.run(load_config(options.config.path()), options.data.path(), socket)
      0
    }
    :preview(date) => send(socket, :preview(protocol.Day { date }))
    :statement(date) => send(socket, :statement(protocol.Day { date }))
    :amend(date, why) => send(socket, :amend(protocol.Amendment { date, reason: why.reason }))
    :maintenance(declared) => send(socket, :maintenance(declared.to_send()))
    :correct(component, state, declared) => {
      correction = protocol.Correction {
        component,
        state,
        declared: format.Flat(declared.to_send()),
      }

      send(socket, :correct(correction))
    }
    :end(number, options) =>
      send(socket, :end(protocol.Ending { number, at: options.at, reason: options.reason }))
    :withdraw(number, why) =>
      send(socket, :withdraw(protocol.Withdrawal { number, reason: why.reason }))
    :entries => send(socket, :entries)
  }
}

fn main() -> u8 {
  invocation = cli.read<Invocation>("outages") catch e { return cli.report(e) }
  socket: Path = invocation.socket?.path() else "/run/outages/socket"
  run(invocation.action, socket) catch e { io.report(1, "outages: {e}") }
}
