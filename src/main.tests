import server/scenarios { CommandResult, run_command }

const example: Str = embed "../court.example.json"

test "check says what's wrong with a configuration" with scenarios {
  wrong = example.replace(`"at_least": 2`, `"at_least": 4`)
  scenarios.run(
    main,
    autostart: false,
    files: [("good.json", example), ("bad.json", wrong)],
    () => {
      expect run_command("check good.json")
        == CommandResult { stdout: "The configuration is valid.\n" }
      place = "rules[0].services.petitions.all[1].at_least"
      expect run_command("check bad.json") == CommandResult {
        exit_code: 1,
        stderr: "outages: \"bad.json\": \"{place}\": must be a whole number from 1 to 3\n",
      }

      expect run_command("check missing.json").exit_code == 1
    },
  )
}
