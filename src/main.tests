// These tests run the real main on a simulated machine, which starts with the example's files.
import server/scenarios {
  CommandResult, check_all_or_nothing, check_concurrent, read_file, run_command, start_command,
  write_file,
}
import ./helpers/judge
import ./helpers/lodges
import ./helpers/samples {
  cabin_header, closure_header, import_header, reservation_header, short_import_header,
}

const example = embed "../example/"

const inputs = "--reservations reservations.csv --cabins cabins.csv --closures closures.csv --promises promises.csv"

const command = "{inputs} --out import.csv"

fn with_example(scene: fn()) { scenarios.run(main, autostart: false, files: example, scene) }

test "the import has a row for each party's time in each cabin" with scenarios {
  with_example(() => {
    write_file(
      "few.csv",
      """
        {reservation_header}
        B2,"Lima, Ana",canopy suite,2027-03-03,2027-03-05,1,2,
        B1,"Lima, Ana",canopy suite,2027-03-01,2027-03-03,1,2,
        """,
    )
    expect run_command("--reservations few.csv --cabins cabins.csv --out import.csv").exit_code == 0
    expect read_file("import.csv")
      == "{import_header}\r\n" + "Onça,\"Lima, Ana\",2027-03-01,2027-03-05,1,2,B1 + B2,B1 + B2\r\n"
  })
}

test "input that is missing or wrong is refused" with scenarios {
  with_example(() => {
    expect run_command("--reservations x --cabins cabins.csv --out import.csv")
      == CommandResult { exit_code: 2, stderr: "cabins: x: no such file or folder\n" }

    write_file("cabins.csv", "{cabin_header}\nBoto,river double,2,child bed\n")
    expect run_command(command) == CommandResult {
      exit_code: 2,
      stderr: "cabins: cabins.csv: line 2: there is no bed for an adult\n",
    }

    expect read_file("import.csv") is none
  })
}

test "a second file of closures is refused, and doesn't replace the first" with scenarios {
  with_example(() => {
    write_file("roofs.csv", "{closure_header}\nArara,2027-04-01,2027-04-02\n")
    outcome = run_command("{command} --closures roofs.csv")
    expect outcome.exit_code == 2 and outcome.stderr.contains("--closures")
    expect read_file("import.csv") is none
  })
}

test "any option that is given twice stops the run, even with the same value" with scenarios {
  with_example(() => {
    given = command.words().list()
    [option, file] = given[2 * each(0..given.size / 2)..][..2] else panic("each has a value")
    again = "{option}{each(" ", "=")}{each("{file}", "other.csv")}"
    outcome = run_command(each("{again} {command}", "{command} {again}"))
    expect outcome.exit_code == 2 and outcome.stdout == ""
    expect outcome.stderr.contains("{option} was given twice")
    expect read_file("import.csv") is none and read_file("other.csv") is none
  })
}

test "the import never replaces an input" with scenarios {
  with_example(() => {
    name = each("reservations.csv", "cabins.csv", "closures.csv", "promises.csv")
    before = read_file(name)
    expect run_command("{inputs} --out ./{name}")
      == CommandResult { exit_code: 2, stderr: "cabins: --out is one of the input files\n" }
    expect read_file(name) == before
  })
}

test "the previous import is never replaced, and can't be given twice" with scenarios {
  with_example(() => {
    write_file("old.csv", short_import_header)
    expect run_command("{inputs} --previous old.csv --out ./old.csv")
      == CommandResult { exit_code: 2, stderr: "cabins: --out is one of the input files\n" }
    expect read_file("old.csv") == short_import_header

    outcome = run_command("{command} --previous old.csv --previous old.csv")
    expect outcome.exit_code == 2 and outcome.stderr.contains("--previous was given twice")
  })
}

test "two previous rows in one cabin stop the run" with scenarios {
  with_example(() => {
    write_sheet("old.csv", short_import_header, [
      "Boto,Haddad,2027-03-01,2027-03-03,2,0,B1", "Boto,Silva,2027-03-01,2027-03-05,2,0,B3",
    ])
    expect run_command("{command} --previous old.csv") == CommandResult {
      exit_code: 2,
      stderr: "cabins: old.csv: line 3: an earlier row has cabin \"Boto\" on 2027-03-01\n",
    }

    expect read_file("import.csv") is none
  })
}

test "the changes to the previous import come last, and need no call" with scenarios {
  with_easy_lodge(() => {
    rest = "--reservations one.csv --cabins cabins.csv"
    write_sheet("old.csv", short_import_header, ["Anta,Silva,2027-03-02,2027-03-03,1,1,B8 + B9"])
    expect run_command("{rest} --previous old.csv --out import.csv") == CommandResult {
      exit_code: 0,
      stdout: """
        Read 1 booking, 6 cabins, 0 closures and 0 promises.
        Guest nights: 4 booked, 4 placed, 0 unplaced. Moves: 0.

        Nobody needs a call.

        2 changes to the previous import:
          REMOVE  Silva  B8 + B9  1 night from 2027-03-02: 1 adult and 1 child in Anta
          ADD     Lima   B1       2 nights from 2027-03-01: 2 adults in Onça

        """,
    }

    again = run_command("{rest} --previous import.csv --out again.csv")
    expect again.stdout.ends_with("a call.\n\nNothing has changed since the previous import.\n")
    expect read_file("again.csv") == read_file("import.csv")
  })
}

test "an import that can't be saved is an error" with scenarios {
  with_example(() => {
    expect run_command("{inputs} --out nowhere/import.csv") == CommandResult {
      exit_code: 3,
      stderr: "cabins: couldn't write the import: nowhere/import.csv: no such file or folder\n",
    }
  })
}

// One booking that needs no call, so that the command exits with 0.
fn with_easy_lodge(scene: fn()) {
  with_example(() => {
    write_file("one.csv", "{reservation_header}\nB1,Lima,canopy suite,2027-03-01,2027-03-03,2,0,")
    write_file("none.csv", reservation_header)
    write_file("import.csv", "an earlier import")
    scene()
  })
}

test "whatever fails, the import is the old one or the new one" with scenarios {
  with_easy_lodge(
    () => check_all_or_nothing("--reservations one.csv --cabins cabins.csv --out import.csv")
  )
}

test "two runs at once leave one whole import" with scenarios {
  rest = "--cabins cabins.csv --out import.csv"
  with_easy_lodge(
    () => check_concurrent("--reservations one.csv {rest}", "--reservations none.csv {rest}")
  )
}

test "the exit code tells staff that there are calls to make" with scenarios {
  with_example(() => {
    outcome = run_command(command)
    expect outcome.exit_code == 1 and outcome.stdout.contains("Moreau, arriving 2027-03-08")
    expect read_file("import.csv") is not none
  })
}

test "a call list that nobody received is an error" with scenarios {
  with_example(() => {
    process = start_command(command)
    process.close_output()
    expect process.wait_for_exit(1m) == 3
  })
}

fn write_sheet(name: Str, header: Str, rows: [Text]) {
  write_file(name, "{header}\n{rows.join("\n")}")
}

test "from the files to the call list and the exit code, every rule is kept" (seed: u32)
    with scenarios {
  set_time_limit(120s)
  with_example(() => {
    sample = samples.with_every_category(lodges.tangled_lodge(seed))
    files = samples.sheets_of(sample)
    for file in [files.cabins, files.reservations] { write_file(file.name, file.text) }
    for file in [files.closures, files.promises].filter_map(file => file) {
      write_file(file.name, file.text)
    }

    outcome = run_command(command)
    run = judge.check_run(sample, read_file("import.csv") else "", outcome.stdout)
    expect outcome.exit_code == if run.calls.is_empty() { 0 } else { 1 }
  })
}

test "ditto marks stop the run" with scenarios {
  with_example(() => {
    write_sheet("dittos.csv", reservation_header, [
      `B1,Silva,river double,2027-03-01,2027-03-03,2,0,ana@example.org`,
      `B2,Silva,river double,2027-03-03,2027-03-05,2,0,"`,
      `B3,Silva,river double,2027-03-05,2027-03-07,2,0,"`,
    ])
    expect run_command("--reservations dittos.csv --cabins cabins.csv --out import.csv")
      == CommandResult {
        exit_code: 2,
        stderr: "cabins: dittos.csv: line 3: a quote stands alone; ditto marks can't be read\n",
      }

    expect read_file("import.csv") is none
  })
}

// Ana's couple has two nights, in a lodge of two doubles and a suite. `option` names one more file.
fn run_for_ana(option: Str, text: Str) -> CommandResult {
  write_sheet("cabins.csv", cabin_header, [
    "Boto,double,1,1 double",
    "Arara,double,1,1 double",
    "Onca,suite,2,1 king",
  ])
  write_sheet("ana.csv", reservation_header, [
    "B1,Silva,double,2027-03-01,2027-03-03,2,0,ana@example.org",
  ])
  write_file("{option}.csv", text)
  run_command("--reservations ana.csv --cabins cabins.csv --{option} {option}.csv --out import.csv")
}

test "closures are read with semicolons, spaced headings and a cell of two lines" with scenarios {
  with_example(() => {
    closures = """
      Cabin;First Night;Last Night;Reason
      Boto;2027-03-01;2027-03-01;"new roof,
      then paint"
      Arara;2027-03-02;2027-03-02;steps

      """
    expect run_for_ana("closures", closures) == CommandResult {
      exit_code: 0,
      stdout: """
        Read 1 booking, 3 cabins, 2 closures and 0 promises.
        Guest nights: 4 booked, 4 placed, 0 unplaced. Moves: 0.

        Nobody needs a call.

        1 upgrade:
          Silva  B1  2 nights from 2027-03-01: double to suite (Onca)

        """,
    }
  })
}

test "ditto marks stop the run even in a column that isn't read" with scenarios {
  with_example(() => {
    closures = """
      {closure_header},reason
      Onca,2027-04-01,2027-04-02,new roof
      Boto,2027-03-01,2027-03-01,"
      Arara,2027-03-02,2027-03-02,"

      """
    expect run_for_ana("closures", closures) == CommandResult {
      exit_code: 2,
      stderr: "cabins: closures.csv: line 3: a quote stands alone; ditto marks can't be read\n",
    }
  })
}

test "a previous row with no cabin stops the run" with scenarios {
  with_example(() => {
    expect run_for_ana("previous", "{short_import_header}\n,Silva,2027-03-01,2027-03-03,2,0,B1\n")
      == CommandResult {
        exit_code: 2,
        stderr: "cabins: previous.csv: line 2: the cabin is blank\n",
      }
  })
}
