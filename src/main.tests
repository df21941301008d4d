// These tests run the real main on a simulated machine.
import server/scenarios { CommandResult, run_command, write_file }

fn with_lodge(scene: fn()) {
  cabins = "cabin,category,rank,beds\nBoto,river double,2,double\n"
  scenarios.run(main, autostart: false, files: [("cabins.csv", cabins)], scene)
}

test "the cabins are read" with scenarios {
  with_lodge(() => {
    expect run_command("--cabins cabins.csv") == CommandResult { stdout: "Read 1 cabin.\n" }
  })
}

test "input that is missing or wrong is refused" with scenarios {
  with_lodge(() => {
    expect run_command("--cabins x")
      == CommandResult { exit_code: 2, stderr: "cabins: x: no such file or folder\n" }

    write_file("cabins.csv", "cabin,category,rank,beds\nBoto,river double,2,child bed\n")
    expect run_command("--cabins cabins.csv") == CommandResult {
      exit_code: 2,
      stderr: "cabins: cabins.csv: line 2: there is no bed for an adult\n",
    }
  })
}
