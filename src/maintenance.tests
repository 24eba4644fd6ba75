// Maintenance that's declared while the recorder's clock is wrong, or with little notice.
import server/scenarios { move_clock }
import ./scenes { printed, refused }
import ./the_day { portal_config, with_the_day }

with scenarios

fn excusing(notice_seconds: Int) -> Text {
  stated = `"excuses_maintenance": true, "notice_seconds": ` + "{notice_seconds}"
  portal_config.replace(`"services"`, stated + `, "services"`)
}

// From the simulated clock's start to 06:00 on the day.
const back_to_the_day = -24h * 356

fn maintenance(from: Str, until: Str) -> Text {
  "maintenance --from {from} --until {until} --reason upgrade"
}

test "with the clock set back, maintenance doesn't excuse an outage that was recorded" {
  with_the_day(excusing(0), _ => {
    move_clock(back_to_the_day - 24h)
    expect refused(maintenance("2026-03-10T10:00", "2026-03-10T12:00")).contains("check the clock")
    expect printed("entries") == "Entries by staff\n  None.\n"
    expect printed("preview 2026-03-10").contains("Threshold: REACHED")

    expect printed(maintenance("2026-03-11T10:00", "2026-03-11T12:00"))
      .contains("declared 2026-03-09 06:00:01")
  })
}
