// Runs a component's probe on schedule, and records what it proves.
import clock
import exec
import tasks
import ./config { Probe, Schedule }
import ./journal { Journal }
import ./readings { ProbeResult, Reading, Stamp }

// How long after its timeout a probe may take to be killed and reaped.
const reaping_time = 2s

// While a probe runs, the recorder wakes this often to see whether it's being held up.
const heartbeat = 100ms
const max_holdup = 500ms

// How long it can take for a second's evidence to be complete: the next probe has to begin, end and
// be recorded.
pub fn settling_time(schedule: Schedule) -> Duration {
  schedule.interval * 2 + schedule.timeout + reaping_time + 3s
}

// `works` is none if the run says nothing about the component.
data Answer { works: Bool?, detail: Text }

// Monitoring plugins exit with 3 when they can't tell. From 126 on, a shell is saying that its
// command couldn't be run or was killed.
table meaning_of_exit(code: Int) -> Bool? {
  0                => true
  1..=2 or 4..=125 => false
  else             => none
}

// Only a probe that ran and said so can prove an outage, or working service.
claim every code: Int { (meaning_of_exit(code) == true) == (code == 0) }

claim every code: Int {
  (meaning_of_exit(code) == false) == (1 <= code <= 125 and code != 3)
}

fn answer_of(run: exec.RunResult) -> Answer {
  // If the recorder was held up, it may reach the timeout for a probe that had ended by itself.
  status: exec.ExitStatus = if run.stop_result is some(:exited(code)) {
    :exited(code)
  } else {
    run.status
  }

  match status {
    :exited(code) => Answer { works: meaning_of_exit(code), detail: "exit {code}" }
    :timed_out => Answer { works: false, detail: "timeout" }
    :killed(signal) => Answer { works: none, detail: "killed by signal {signal}" }
    :failed(reason) => Answer { works: none, detail: "didn't start: {reason}" }
    :not_runnable => Answer { works: none, detail: "isn't a program" }
    :needs_terminal | :too_large | :canceled => Answer { works: none, detail: "stopped" }
  }
}

fn stamp(origin: MonotonicTime) -> Stamp {
  Stamp { wall: Clock.now(), steady: clock.since(origin) }
}

// Returns when the probe began, and its answer.
fn ask(probe: Probe, timeout: Duration, origin: MonotonicTime) -> (Stamp, Answer) {
  // In a tree, whatever the probe starts is killed with it. There's no grace period, in which it
  // could catch a signal and pass off its timeout as a success.
  options = exec.Start { output: :discard, error: :discard, group: :tree(0s) }
  stop = exec.StopOptions { signal: :kill, grace: 0s }
  command = exec.any_program(probe.program, probe.arguments)

  began = stamp(origin)
  (run, held_up) = tasks.race(
    () => exec.run(command, options, timeout, stop: stop) catch e { e.result },
    () => time_held_up(),
  )
  if not readings.follows_without_jump(began, stamp(origin), timeout + reaping_time) {
    return (began, Answer { works: none, detail: "the recorder was paused, or its date was set" })
  }

  // Whatever held the recorder up may have frozen the probe too, and used up its time.
  answer = answer_of(run)
  if answer.works == false and held_up >= max_holdup {
    return (began, Answer { works: none, detail: "{answer.detail}, but the recorder was held up" })
  }

  (began, answer)
}

// Runs until the task is canceled, and adds up the stretches in which it missed a heartbeat.
fn time_held_up() -> Duration {
  var total = 0s
  loop {
    asleep = Clock.monotonic()
    end = tasks.sleep(heartbeat)
    slept = clock.since(asleep)
    if slept > heartbeat * 2 { total += slept }
    if end is not :woke { return total }
  }
}

// Runs until the task is canceled.
pub fn watch(probe: Probe, schedule: Schedule, log: Journal) {
  origin = Clock.monotonic()
  var previous: ProbeResult? = none, last_news = ""
  loop {
    (began, answer) = ask(probe, schedule.timeout, origin)
    if tasks.is_canceled() { return }

    var news = "{condition(answer.works)} ({answer.detail})"
    probed = answer.works.map(works => ProbeResult { works, began })
    if probed is some(current) {
      if readings.proven_span(previous, current, schedule.interval) is some(span) {
        reading = Reading { span, works: current.works }
        as_cleanup(() => log.add(probe.component, reading, answer.detail)) catch e {
          news.add(", but this couldn't be recorded: {e}")
        }
      } else {
        news.add(", but this couldn't be recorded: the date is out of range")
      }
    }

    if news != last_news { Log.line("{probe.component}: {news}") }
    (previous, last_news) = (probed, news)

    next = origin + began.steady + schedule.interval
    if tasks.sleep(next - Clock.monotonic()) is not :woke { return }
  }
}

table condition(works: Bool?) -> Str {
  some(true)  => "works"
  some(false) => "fails"
  none        => "unknown"
}
