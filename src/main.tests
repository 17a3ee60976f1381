// These tests run the real main on a simulated machine.
import random
import server/scenarios { CommandResult, run_command, write_file }

const one_scan = "parcel,time,place,event\na,2027-01-04T08:00:00Z,York,seen\n"
const example: Str = embed "../examples/scans.csv"
const example_report: Str = embed "../examples/report.txt"

fn with_tool(scene: fn()) {
  scenarios.run(
    main,
    autostart: false,
    files: [("one.csv", one_scan), ("example.csv", example)],
    scene,
  )
}

test "scans come from a file or from standard input" with scenarios {
  with_tool(() => {
    expect run_command("one.csv").stdout.starts_with("1 parcel, 1 scan")
    expect run_command("-", input: one_scan) == run_command("one.csv")
  })
}

test "bad scans exit with 1, and a missing file with 2" with scenarios {
  with_tool(() => {
    expect run_command("-", input: "{one_scan}a,2027-01-04T09:00:00Z,,seen\n")
      == CommandResult { exit_code: 1, stderr: "parcels: line 3: the place is blank\n" }
    expect run_command("x")
      == CommandResult { exit_code: 2, stderr: "parcels: \"x\": no such file or folder\n" }
  })
}

test "--window says how close together a load's scans are" with scenarios {
  input = """
    parcel,time,place,event
    a,2027-01-04T08:00:00Z,Leeds,departed
    b,2027-01-04T08:40:00Z,Leeds,departed
    a,2027-01-04T12:00:00Z,York,arrived
    b,2027-01-04T12:05:00Z,York,arrived
    """
  with_tool(() => {
    expect run_command("-", input: input).stdout.contains("LOADS\nNone.\n")
    expect run_command("- --window 1h", input: input).stdout
      .contains("L1    Leeds  2027-01-04 08:40  York  2027-01-04 12:00        2\n")
    expect run_command("- --window=-1h", input: input).exit_code == 2
  })
}

test "a journey shows its scans, its loads, and the moves that no load accounts for"
    with scenarios {
  input = """
    parcel,time,place,event
    a,2027-01-04T08:00:00Z,Leeds,departed
    a,2027-01-04T12:00:00Z,York,arrived
    a,2027-01-04T15:00:00Z,Hull,departed
    a,2027-01-04T16:00:00Z,Goole,delivered
    b,2027-01-04T08:10:00Z,Leeds,departed
    b,2027-01-04T12:05:00Z,York,arrived
    """
  journey = """
    a
      2027-01-04 08:00  departed   Leeds
                        rode       L1 Leeds -> York
      2027-01-04 12:00  arrived    York
                        gap        York -> Hull, which no load explains
      2027-01-04 15:00  departed   Hull
                        moved      Hull -> Goole, in no shared load
      2027-01-04 16:00  delivered  Goole
    """
  with_tool(() => {
    expect run_command("-", input: input).stdout.contains(journey)
  })
}

test "control characters in the scans don't reach the terminal" with scenarios {
  input = "parcel,time,place,event\n\"a\nb\",2027-01-04T08:00:00Z,\u{1b}[2J,seen\n"
  with_tool(() => {
    output = run_command("-", input: input).stdout
    expect output.contains("a\u{fffd}b\n") and not output.contains("\u{1b}")
  })
}

test "an inferred leg is labeled, and shows its times" with scenarios {
  input = """
    parcel,time,place,event
    a,2027-01-04T08:00:00Z,Leeds,departed
    a,2027-01-04T12:00:00Z,York,arrived
    b,2027-01-04T08:10:00Z,Leeds,departed
    b,2027-01-04T12:05:00Z,York,arrived
    c,2027-01-04T07:00:00Z,Leeds,seen
    c,2027-01-04T15:00:00Z,York,delivered
    """
  journey = """
    c
      2027-01-04 07:00  seen       Leeds
                        INFERRED   L1 Leeds -> York, 2027-01-04 08:10 to 12:00
      2027-01-04 15:00  delivered  York
    """
  with_tool(() => {
    expect run_command("-", input: input).stdout.contains(journey)
  })
}

test "the example's whole report, whatever the order of its rows" (seed: u16) with scenarios {
  var rows = example.lines(), rng = random.new(seed)
  rng.shuffle(edit rows[1..])
  with_tool(() => {
    expect run_command("-", input: rows.join("\n")) == CommandResult { stdout: example_report }
  })
}

test "--now and --quiet-after say when a parcel is quiet" with scenarios {
  with_tool(() => {
    expect run_command("one.csv").stdout
      .ends_with("None. A parcel is listed after 1d 0h with no scan.\n")
    expect run_command("one.csv --now 2027-01-04T10:30:00Z --quiet-after 2h").stdout
      .contains("a: 0h 30m overdue, quiet\n  Look        at York\n")
    expect run_command("one.csv --now 2027-01-04T07:59:59Z") == CommandResult {
      exit_code: 2,
      stderr: "parcels: --now is before the latest scan, at 2027-01-04T08:00:00.000Z\n",
    }
  })
}

test "the search list names the other loads that a parcel may have left on" with scenarios {
  input = """
    parcel,time,place,event
    a,2027-01-04T08:00:00Z,Leeds,departed
    a,2027-01-04T10:00:00Z,York,arrived
    b,2027-01-04T08:00:00Z,Leeds,departed
    b,2027-01-04T10:00:00Z,York,arrived
    c,2027-01-04T08:10:00Z,Leeds,departed
    c,2027-01-04T11:00:00Z,Hull,arrived
    d,2027-01-04T08:10:00Z,Leeds,departed
    d,2027-01-04T11:00:00Z,Hull,arrived
    e,2027-01-04T08:05:00Z,Leeds,departed
    """
  lead = """
    e: 1h 0m overdue, not scanned off its load
      Look        at York, on the vehicle, or on the dock at Leeds
      Last scan   departed Leeds, 2027-01-04 08:05
      Last load   INFERRED L1 Leeds -> York, which arrived 2027-01-04 10:00
      Companions  0 of 2 scanned farther along
      Or          it left on L2 to Hull
    """
  with_tool(() => {
    output = run_command("- --quiet-after 2h", input: input).stdout
    expect output.contains(lead) and output.contains("never scanned off (other loads fit too)")
  })
}

test "a file with no scans has an empty report" with scenarios {
  with_tool(() => {
    expect run_command("-", input: "parcel,time,place,event\n")
      == CommandResult { stdout: "0 parcels, 0 scans, 0 shared loads. Times are in UTC.\n" }
  })
}

test "--only prints one part of the report" with scenarios {
  [summary, ..] = example_report.lines() else panic("the report has a first line")
  with_tool(() => {
    parts = ["loads", "journeys", "search"].map(part => {
      Text(run_command("example.csv --only {part}").stdout.trim_prefix("{summary}\n"))
    })

    expect "{summary}\n{parts.join("")}" == example_report
  })
}

test "--parcel prints one parcel, but still uses its companions" with scenarios {
  with_tool(() => {
    output = run_command("example.csv --parcel P4").stdout
    expect output.contains("P4: 1d 15h overdue, left behind") and output.contains("\nL1 ")
    expect not output.contains("P5") and not output.contains("L2")
    expect run_command("example.csv --parcel P4 --parcel P9")
      == CommandResult { exit_code: 2, stderr: "parcels: there are no scans of parcel P9\n" }
  })
}

test "a damaged file gets a report or a message" (position: u16, new_byte: u8?) with scenarios {
  var input = copy example.bytes
  index = Int(position) % input.size
  if new_byte is some(byte) { input[index] = byte } else { input.truncate(index) }
  with_tool(() => {
    write_file("damaged.csv", input)
    outcome = run_command("damaged.csv")
    if outcome.exit_code == 0 {
      expect outcome.stderr.is_empty() and outcome.stdout.contains("Times are in UTC.")
    } else {
      expect outcome.exit_code == 1 and outcome.stdout.is_empty()
      expect outcome.stderr.starts_with("parcels: ")
    }
  })
}

test "the calendar's two ends and the widest options don't overflow" with scenarios {
  input = """
    parcel,time,place,event
    a,0000-01-01T00:00:00Z,Leeds,departed
    b,0000-01-01T00:00:00Z,Leeds,departed
    c,0000-01-01T00:00:00Z,Leeds,departed
    a,9999-12-31T23:59:59Z,York,arrived
    b,9999-12-31T23:59:59Z,York,arrived
    """
  window = each("0s", "30000y")
  with_tool(() => {
    expect run_command("- --window {window}", input: input).stdout
      .contains("c: 0h 0m overdue, not scanned off its load")
    expect run_command("- --window {window} --quiet-after 30000y", input: input).stdout
      .contains("None. A parcel is listed after")
  })
}
