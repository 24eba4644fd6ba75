import server/scenarios { CommandResult, run_command }
import ./support/courts { Court, RuleSet }

const example: Str = embed "../court.example.json"

test "check says what's wrong with a configuration" with scenarios {
  wrong = example.replace(`"at_least": 2`, `"at_least": 4`)
  scenarios.run(
    main,
    autostart: false,
    files: [("good.json", example), ("bad.json", wrong)],
    () => {
      expect run_command("check good.json")
        == CommandResult { stdout: "The configuration is valid.\n" }
      place = "rules[0].services.petitions.all[1].at_least"
      expect run_command("check bad.json") == CommandResult {
        exit_code: 1,
        stderr: "outages: \"bad.json\": \"{place}\": must be a whole number from 1 to 3\n",
      }

      expect run_command("check missing.json").exit_code == 1
    },
  )
}

test "check and the daemon refuse a probe with no program's name" with scenarios {
  wrong = example.replace(`["curl", "-fsS", "https://pje.example/login"]`, `[""]`)
  scenarios.run(main, autostart: false, files: [("court.json", wrong)], () => {
    expect run_command("init --data data").exit_code == 0
    result = run_command(each("check court.json", "daemon --config court.json --data data"))
    expect result.exit_code == 1 and result.stderr.contains("probes.portal")
  })
}

test "check and the daemon refuse controls with no margin" with scenarios {
  wrong = Court { rules: [RuleSet { controls: `{"portal": "outside"}` }] }.json()
  scenarios.run(main, autostart: false, files: [("court.json", wrong)], () => {
    expect run_command("init --data data").exit_code == 0
    result = run_command(each("check court.json", "daemon --config court.json --data data"))
    expect result.exit_code == 1 and result.stderr.contains("rules[0].margin_seconds")
  })
}

test "check and the daemon refuse an unbroken that isn't true or false" with scenarios {
  value = each(`"yes"`, `"true"`, "1", "0", "null", "[]")
  wrong = example.replace(`"seconds": 3601`, `"seconds": 3601, "unbroken": ` + value)
  scenarios.run(main, autostart: false, files: [("court.json", wrong)], () => {
    expect run_command("init --data data").exit_code == 0
    result = run_command(each("check court.json", "daemon --config court.json --data data"))
    expect result.exit_code == 1 and result.stderr.contains("rules[0].thresholds[0].unbroken")
    expect result.stderr.contains("must be true or false")
  })
}

// Each set has its first day, the component that filing needs, and any control for that.
fn retiring_portal(sets: [(Str, Str, Str?)]) -> Court {
  rules = sets.map(((since, needed, control)) => RuleSet {
    since,
    services: "\{\"filing\": \"{needed}\"}",
    controls: control.map(name => "\{\"{needed}\": \"{name}\"}"),
    margin_seconds: control.map(_ => 0),
  })

  Court { probes: ["new-portal", "db-a", "switch"], retired: ["portal"], rules }
}

// The simulated clock starts on 2027-03-01.
test "a component can't be retired until the day when the rules stop naming it" with scenarios {
  first: (Str, Str, Str?) =
    each(("2026-01-01", "portal", none), ("2026-01-01", "db-a", some("portal")))
  too_soon = retiring_portal([first, ("2027-03-02", "new-portal", none)])
  in_time = retiring_portal([first, ("2027-03-01", "new-portal", none)])
  scenarios.run(
    main,
    autostart: false,
    files: [("soon.json", too_soon.json()), ("ok.json", in_time.json())],
    () => {
      expect run_command("check ok.json").exit_code == 0
      expect run_command("init --data data").exit_code == 0
      for command in ["check soon.json", "daemon --config soon.json --data data"] {
        result = run_command(command)
        expect result.exit_code == 1 and result.stderr.contains(`"portal" is retired`)
      }
    },
  )
}

type Use = unused | needed | control

test "a configuration is valid just if no day from today on is judged by a retired component"
    with scenarios {
  // Each set may begin yesterday, today or tomorrow, on a clock whose date may not be UTC's.
  (time_zone, today) = each(("Pacific/Honolulu", 1), ("America/Sao_Paulo", 2))
  dates = ["2027-02-27", "2027-02-28", "2027-03-01", "2027-03-02"]
  uses_from =
    List.filled_by(3, _ => each(none, some(Use.unused), some(Use.needed), some(Use.control)))

  var sets = List<(Str, Str, Str?)>(), in_force: Use? = none, is_valid = true
  for i, given in uses_from {
    in_force = given else in_force
    if i >= 1 and in_force is some(:needed | :control) { is_valid = false }
    use = given else continue
    control: Str? = if use is :control { "portal" } else { "switch" }
    sets.push((dates[today - 1 + i], if use is :needed { "portal" } else { "db-a" }, control))
  }

  if sets.is_empty() { return }
  court = Court { ..retiring_portal(sets), time_zone }
  scenarios.run(main, autostart: false, files: [("court.json", court.json())], () => {
    result = run_command("check court.json")
    expect result.exit_code == Int(not is_valid)
    expect is_valid or result.stderr.contains(`"portal" is retired`)
  })
}
