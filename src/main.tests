// These tests run the real main on a simulated machine, which starts with the example's files.
import server/scenarios { CommandResult, run_command, write_file }

const example = embed "../example/"

const inputs = "--reservations reservations.csv --cabins cabins.csv --closures closures.csv --promises promises.csv"

fn with_example(scene: fn()) { scenarios.run(main, autostart: false, files: example, scene) }

test "the example is read" with scenarios {
  with_example(() => {
    expect run_command(inputs) == CommandResult { stdout: "Read 9 bookings.\n" }
  })
}

test "input that is missing or wrong is refused" with scenarios {
  with_example(() => {
    expect run_command("--reservations x --cabins cabins.csv")
      == CommandResult { exit_code: 2, stderr: "cabins: x: no such file or folder\n" }

    write_file("cabins.csv", "cabin,category,rank,beds\nBoto,river double,2,child bed\n")
    expect run_command(inputs) == CommandResult {
      exit_code: 2,
      stderr: "cabins: cabins.csv: line 2: there is no bed for an adult\n",
    }
  })
}
