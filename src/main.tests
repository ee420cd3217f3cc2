// These tests run the real main on a simulated machine.
import server/scenarios { CommandResult, run_command, write_file }
import ./samples { two_schools }

// Runs a test's commands on a machine that has the sample district in the folder town.
fn with_town(scene: fn()) {
  town = two_schools()
  scenarios.run(
    main,
    autostart: false,
    files: [("town/schools.csv", town.schools.bytes), ("town/routes.csv", town.routes.bytes)],
    scene,
  )
}

fn refusal(exit_code: u8, message: Str) -> CommandResult {
  CommandResult { exit_code, stderr: "bells: {message}\n" }
}

test "reads a district" with scenarios {
  with_town(() => {
    expect run_command("town") == CommandResult { stdout: "2 schools, 6 routes\n" }
  })
}

test "a file that's missing or mistaken exits with 2" with scenarios {
  with_town(() => {
    expect run_command("city") == refusal(2, `"city/schools.csv": no such file or folder`)
    write_file("town/routes.csv", "route,school\n")
    expect run_command("town") == refusal(2, "routes.csv: there's no column called period")
  })
}
