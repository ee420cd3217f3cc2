// These tests run the real main on a simulated machine.
import server/scenarios { CommandResult, run_command, write_file }
import ./samples { two_schools }

// Runs a test's commands on a machine that has the sample district in the folder town.
fn with_town(scene: fn()) {
  town = two_schools()
  scenarios.run(
    main,
    autostart: false,
    files: [
      ("town/schools.csv", town.schools.bytes),
      ("town/routes.csv", town.routes.bytes),
      ("town/travel.csv", town.travel.bytes),
    ],
    scene,
  )
}

fn run_town(options: Str) -> CommandResult { run_command("town --earliest-pickup 6:30 {options}") }

fn refusal(exit_code: u8, message: Str) -> CommandResult {
  CommandResult { exit_code, stderr: "bells: {message}\n" }
}

test "counts the buses that today's bell times need" with scenarios {
  with_town(() => {
    expect run_town("") == CommandResult { stdout: "Today's bell times need 3 buses.\n" }
  })
}

test "a file that's missing or mistaken exits with 2" with scenarios {
  with_town(() => {
    expect run_command("city --earliest-pickup 6:30")
      == refusal(2, `"city/schools.csv": no such file or folder`)
    write_file("town/routes.csv", "route,school\n")
    expect run_town("") == refusal(2, "routes.csv: there's no column called period")
  })
}

test "the earliest pickup has to be given, as a time" with scenarios {
  with_town(() => {
    run = run_command(each("town", "town --earliest-pickup dawn"))
    expect run.exit_code == 2 and run.stderr.contains("--earliest-pickup")
  })
}
