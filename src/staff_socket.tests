import server/scenarios { main_host, wait }
import ./support/recorder { printed, record_outage, refused, set_exit_code, with_recorder }

with scenarios

// Sends any bytes, and returns all that comes back.
fn raw_reply(request: Str, shuts_down: Bool = false) -> Text {
  main_host()
    .run_function(
      () => {
        connection = net.connect_at("socket")
        connection.add(request)
        if shuts_down { Net.shutdown(connection) }
        var reply = ""
        while connection.next() is some(piece) { reply.add(piece.utf8_lossy()) }
        reply
      } catch e {
        "{e}"
      }
    )
}

test "a preview shows the day so far" {
  with_recorder(_ => {
    set_exit_code("db-a", 1)
    record_outage()
    preview = printed("preview 2027-03-01")
    expect preview.starts_with("PREVIEW") and preview.contains("Threshold: REACHED")
    expect preview.contains("Available: 2 s") and preview.contains("Unavailable: 181 s")
    expect preview.contains("2027-03-01 06:01:00-03:00 to 2027-03-01 06:04:01-03:00, 181 s")
    expect preview.contains("records: 301 s available, 0 s unavailable")
  })
}

test "a day that can't be judged is refused" {
  with_recorder(_ => {
    expect refused("preview 2027-01-31").contains("no rules in force")
    expect refused("preview 9999-12-31").contains("out of range")
  })
}

test "the socket speaks JSON, and says what's wrong with a request" {
  with_recorder(_ => {
    expect raw_reply(`{"command":"preview","date":"2027-03-01"}` + "\n")
      .starts_with(`{"done":{"text":"PREVIEW`)
    expect raw_reply(each("hello", "", `{"command":"preview","date":"2027-02-30"}`) + "\n")
      .starts_with(`{"error":"the request is invalid`)
  })
}

const declaration = `{"command":"maintenance","from":"2027-03-02T10:00","until":"2027-03-02T11:00",`
  + `"reason":"upgrade"}`

test "a request that's too long, or has no newline, is told so" {
  with_recorder(_ => {
    (request, problem) = each(
      (declaration.pad_start(69_999) + "\n", "is over 65536 bytes"),
      (declaration, "without its newline"),
    )
    reply = raw_reply(request, shuts_down: true)
    expect reply.starts_with(`{"error":`) and reply.contains(problem)
    expect printed("entries") == "Entries by staff\n  None.\n"
  })
}

test "whatever is sent gets a reply, and is carried out only if it's whole and within the limit" {
  with_recorder(_ => {
    size = each(declaration.size + 1, 65_535, 65_536, 65_537, 200_000)
    has_newline = each(true, false)
    request = (declaration + if has_newline { "\n" } else { "" }).pad_start(size)

    // A sender that doesn't shut down just stops writing.
    reply = raw_reply(request, shuts_down: each(true, false))
    is_carried_out = has_newline and size <= 65_536
    expect reply.starts_with(if is_carried_out { `{"done":` } else { `{"error":` })
    expect reply.contains("is over") == (size > 65_536)
    expect reply.contains("newline") == (size <= 65_536 and not has_newline)
    expect printed("entries").contains("maintenance 1") == is_carried_out
  })
}

test "a silent client holds nobody up, and is dropped" {
  with_recorder(_ => {
    (silence, preview) = tasks.all(
      () => raw_reply(""),
      () => {
        wait(1s)
        tasks.limit_waits(2s, () => printed("preview 2027-03-01"))
      },
    )
    expect silence == "" and preview.starts_with("PREVIEW")
  })
}

test "a command says so if the recorder isn't running" {
  with_recorder(recorder => {
    recorder.signal(:kill)
    expect refused("preview 2027-03-01").contains("connect")
  })
}
