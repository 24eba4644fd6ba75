// The command line.
import cli
import error
import io
import json
import system
import tzdata
import zone { Zone }
import ./config { Config }
import ./daemon

// Records when a court's electronic filing was down, and issues a statement for each day.
type Invocation =
  | check(config: cli.File)  // check a configuration file
  | daemon(DaemonOptions)    // run the probes until stopped

data DaemonOptions {
  config: cli.File,  // the probes and the court's rules
  data: cli.File,    // where to keep the records
}

Invocation is cli.Cli
DaemonOptions is cli.Cli { config as "--config FILE", data as "--data FOLDER" }

// The system's zones come first, since its updates bring them any change in the law.
fn find_zone(name: Str) -> Zone? {
  zone.parse_tzif(system.time_zone_named(name)) else tzdata.load(name)
}

fn load_config(file: Path) -> Config {
  config.parse(io.read(file), find_zone) catch json.Error(e) {
    // The error's own text hides names that came from the file, which the operator needs to see.
    fail error.other("{file.display()}: {e.path}: {e.reason}")
  }
}

fn run(invocation: Invocation) {
  match invocation {
    :check(file) => {
      _ = load_config(file.path())
      Console.print("The configuration is valid.")
    }
    :daemon(options) => daemon.run(load_config(options.config.path()), options.data.path())
  }
}

fn main() -> u8 {
  invocation = cli.read<Invocation>("outages") catch e { return cli.report(e) }
  run(invocation) catch e { return io.report(1, "outages: {e}") }
  0
}
