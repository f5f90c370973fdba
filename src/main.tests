// These tests run the real main on a simulated machine.
import json
import server/scenarios { CommandResult, run_command, write_file }
import ./fixtures/door_json { ChangeJson, ProjectJson, adding, complete, partial, welded }

const example: [u8] = embed "../examples/body-shop.json"
const example_statement: [u8] = embed "../examples/body-shop.txt"
const log_example: [u8] = embed "../examples/test-log.json"
const log_statement: [u8] = embed "../examples/test-log.txt"

fn with_tool(scene: fn()) { scenarios.run(main, autostart: false, scene) }

// Runs the command on the example with a mistake in it, and returns what it says is wrong.
fn complaint(from: Str, to: Str) -> Text {
  run = run_command("-", input: example.utf8_lossy().replace(from, to))
  expect run.exit_code == 1 and run.stdout == ""
  run.stderr.trim_prefix("settle: ").trim_end()
}

test "the example is settled from a file or from standard input" with scenarios {
  with_tool(() => {
    write_file("project.json", example)
    settled = CommandResult { stdout: example_statement.utf8_lossy() }
    expect run_command("project.json") == settled
    expect run_command("-", input: example.utf8_lossy()) == settled
  })
}

test "the example of a log and a partial retest is settled" with scenarios {
  with_tool(() => {
    expect run_command("-", input: log_example.utf8_lossy())
      == CommandResult { stdout: log_statement.utf8_lossy() }
  })
}

test "a bad cycle, too few or a station left out is refused on one line that names it"
    with scenarios {
  with_tool(() => {
    for (from, to, reason) in [
      ("[74, 76]", "[]", `test 1: "door" has 0 cycles at "weld", and needs at least 2`),
      ("[74, 76]", "[74, -1]", `"tests[0].measured.door.weld[1], line 15": must be more than 0`),
      (
        ": 300",
        ": 360",
        `test 2: in cycle 3 of "door" at "weld", "customer_stop" must be less than "seconds"`,
      ),
      (
        ": 300",
        ": 354.001",
        `test 2: in cycle 3 of "door" at "weld", `
          + "the time less any stop is under a tenth of the guaranteed time",
      ),
      ("true", "false", `test 2: "door" wasn't measured at "load"`),
    ] {
      expect run_command("-", input: log_example.utf8_lossy().replace(from, to))
        == CommandResult { exit_code: 1, stderr: "settle: {reason}\n" }
    }
  })
}

test "a bad `drop_longest`, or one that leaves too few cycles, is refused" with scenarios {
  with_tool(() => {
    for (drop_longest, reason) in [
      ("1", `test 1: "door" keeps 1 cycle at "load" with 1 dropped, and needs at least 2`),
      ("2", `test 1: "door" keeps 0 cycles at "load" with 2 dropped, and needs at least 3`),
      ("-1", `"contract.drop_longest": must be at least 0`),
      ("1.5", `"contract.drop_longest": must be a whole number`),
      ("null", `"contract.drop_longest": is null`),
    ] {
      logged = welded("[74, 76]", load: `[62, {"seconds": 70, "customer_stop": 4}]`)
      expect run_command("-", input: ProjectJson { ..logged, min_cycles: "2", drop_longest }.text())
        == CommandResult { exit_code: 1, stderr: "settle: {reason}\n" }
    }
  })
}

test "a bad payment, time or retest is refused with exit code 1" with scenarios {
  retested = ProjectJson {
    changes: [ChangeJson { ..adding("load", 4), effective: "2027-03-02" }],
    tests: [complete("50", "60"), partial(`"weld": 60`)],
  }

  with_tool(() => {
    for (project, reason) in [
      (ProjectJson { paid: "200000.01" }, `"paid": it's more than the holdback`),
      (ProjectJson { paid: "109.000" }, `"paid": must have at most 2 digits after the point`),
      (
        welded("1.1"),
        `test 1: the time of "door" at "weld" is under a tenth of the guaranteed time`,
      ),
      (
        retested,
        `test 2: "door" must be measured again at "load", because its approved time has changed`,
      ),
    ] {
      expect run_command("-", input: project.text())
        == CommandResult { exit_code: 1, stderr: "settle: {reason}\n" }
    }
  })
}

test "a number that's out of range is refused" with scenarios {
  with_tool(() => {
    expect complaint(": 200000,", ": 2000000.01,")
      == `"contract": the holdback is more than the price`
    expect complaint(": 200000,", ": -1,") == `"contract.holdback": must be at least 0`
    expect complaint(`"tolerance": 1`, `"tolerance": 101`).ends_with("must be 0 to 100")
    expect complaint("36.5", "0").ends_with("must be more than 0")
    expect complaint("36.5", "36.5001").ends_with("must have at most 3 digits after the point")
    expect complaint(`"weld": 10`, `"weld": -1`).ends_with("must be at least 0")
    expect complaint(`"quantity": 3`, `"quantity": 0`).ends_with("must be at least 1")
    expect complaint(`"quantity": 3`, `"quantity": 9000000000000000000`)
      == "the times and quantities are too large to add up"
  })
}

test "a refusal gives the names of a bad figure, and its line" with scenarios {
  with_tool(() => {
    expect complaint("36.5", "-1") == `"tests[0].measured.door.load, line 27": must be more than 0`
    expect complaint("2027-02-15", "2027-02-30")
      == `"changes.CO-2 second hood scan.effective, line 19": must be a date, such as 2026-01-02`
    expect complaint(`"quantity": 1,`, "") == `"contract.products.hood.quantity, line 8": is needed`
    expect complaint(`"quantity": 1`, `"quantty": 1`)
      == `"contract.products.hood": line 8: quantty isn't allowed here. Did you mean quantity?`
    expect complaint(`"rejected"`, `"\ud800"`)
      == `"changes.CO-2 second hood scan.status": has half of a surrogate pair`
  })
}

test "a bad figure that's last in its object is refused at its own line" with scenarios {
  with_tool(() => {
    laid_out = json.pretty(json.parse(example).json())
    for figure in ["0", "-1", "0\n\n\n", "-1\n\n\n"] {
      expect run_command("-", input: laid_out.replace(`"inspect": 90`, `"inspect": ` + figure))
        == CommandResult {
          exit_code: 1,
          stderr: `settle: "contract.products.hood.guaranteed.inspect, line 23": `
            + "must be more than 0\n",
        }
    }
  })
}

test "a project that's misspelled, incomplete or ambiguous is refused" with scenarios {
  with_tool(() => {
    expect complaint("tolerance", "tolerence").ends_with("Did you mean tolerance?")
    expect complaint(`"weld": 10`, `"wled": 10`)
      == `change "CO-1 thicker door skin": "door" has no station "wled"`
    expect complaint(`"hood": { "load"`, `"roof": { "load"`)
      == `test 1: the contract has no product "roof"`
    expect complaint(`"load": 36.5,`, "") == `test 1: "door" wasn't measured at "load"`
    expect complaint("04-12", "02-12") == "test 2: it's dated before the test above it"
    expect complaint("CO-2 second hood scan", "CO-1 thicker door skin").ends_with("appears twice")
    expect complaint(`"load": 30, "weld": 50, "inspect": 40`, "").ends_with("at least one station")
  })
}

test "money and percentages with too many places are refused, and not rounded" with scenarios {
  with_tool(() => {
    for amount in [": 2000000", ": 200000", ": 10000"] {
      expect complaint("{amount},", "{amount}.001,").ends_with("at most 2 digits after the point")
      expect complaint("{amount},", "{amount}.000,").ends_with("at most 2 digits after the point")
    }

    expect complaint(`"tolerance": 1`, `"tolerance": 1.00001`)
      .ends_with("at most 4 digits after the point")
  })
}

test "an unknown field is refused in every part of a project" with scenarios {
  with_tool(() => {
    for field in ["contract", "price", "per_point", "quantity", "status", "date"] {
      expect complaint("\"{field}\":", "\"note\": 1, \"{field}\":").ends_with("isn't allowed here")
    }
  })
}

test "a repeated field, product or station is refused" with scenarios {
  with_tool(() => {
    for entry in [
      `"holdback": 200000,`,
      `"door": { "quantity": 3, "guaranteed": { "load": 30, "weld": 50, "inspect": 40 } },`,
      `"weld": 50,`,
      `"load": 36.5,`,
    ] {
      expect complaint(entry, "{entry} {entry}").ends_with("appears twice")
    }

    expect complaint(`"weld": 10`, `"weld": 10, "weld": 10`).ends_with("appears twice")
  })
}

test "the help is printed on request" with scenarios {
  help = """
    usage: settle FILE
    Settles a robot line's holdback from its acceptance tests.
      FILE  the project as JSON, or - for standard input
      -h, --help

    """
  with_tool(() => {
    for arguments in ["-h", "--help", "project.json --help"] {
      expect run_command(arguments) == CommandResult { stdout: help }
    }
  })
}

test "a wrong command line exits with 2" with scenarios {
  with_tool(() => {
    write_file("project.json", example)
    for arguments in ["", "project.json project.json", "--force project.json"] {
      run = run_command(arguments)
      expect run.exit_code == 2 and run.stdout == ""
    }
  })
}

test "a missing file exits with 2" with scenarios {
  with_tool(() => {
    expect run_command("x")
      == CommandResult { exit_code: 2, stderr: "settle: \"x\": no such file or folder\n" }
  })
}

// Changes one byte of an example, or truncates it there.
test "damaged input is settled or refused, and never panics" (position: u16, new_byte: u8?) {
  var input = copy each(example, log_example)
  index = Int(position) % input.size
  if new_byte is some(byte) { input[index] = byte } else { input.truncate(index) }
  text = statement_for(input) catch _ { return }
  expect text.contains("Adjusted price")
}
