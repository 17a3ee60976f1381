// The command's options. These tests, and those in end_to_end/, run the real main on a simulated
// machine.
import random
import server/scenarios { CommandResult, run_command, write_file }
import ./end_to_end/helpers {
  example, example_counts, example_heading, example_report, log_of, one_scan, printed, printed_part,
  run_on, scans_of,
}

pub fn with_tool(scene: fn()) {
  scenarios.run(
    main,
    autostart: false,
    files: [("one.csv", one_scan), ("example.csv", example)],
    scene,
  )
}

test "--window says how close together a load's scans are" with scenarios {
  scans = scans_of("""
    a: 04T08:00 Leeds departed, 04T12:00 York arrived
    b: 04T08:40 Leeds departed, 04T12:05 York arrived
    """)
  with_tool(() => {
    expect run_on(scans).stdout.contains("LOADS\nNone.\n")
    expect run_on(scans, "--window 1h").stdout
      .contains("L1    Leeds  2027-01-04 08:40  York  2027-01-04 12:00        2\n")
    expect run_on(scans, "--window=-1h").exit_code == 2
  })
}

test "the last --window is used, and lanes that don't fit in it are split" with scenarios {
  scans = scans_of("""
    A: 04T08:00 Leeds departed, 04T11:20 Derby arrived
    B C: 04T08:25 Leeds departed, 04T11:45 Derby arrived
    D E: 04T08:35 Leeds departed, 04T11:55 Derby arrived
    F: 04T09:00 York departed, 04T12:40 Hull arrived
    G: 04T09:25 York departed, 04T12:20 Hull arrived
    H: 04T09:26 York departed, 04T13:00 Hull arrived
    """)
  report = """
    8 parcels, 16 scans, 2 shared loads. Times are in UTC.

    LOADS
    Load  From   Left              To     Arrived           Scanned
    L1    Leeds  2027-01-04 08:35  Derby  2027-01-04 11:45        4
    L2    York   2027-01-04 09:25  Hull   2027-01-04 12:20        2
    """
  with_tool(() => {
    expect run_on(scans, "--only loads --window 5m --window 30m") == printed(report)
  })
}

test "--now and --quiet-after say when a parcel is quiet" with scenarios {
  with_tool(() => {
    expect run_command("one.csv").stdout
      .ends_with("None. A parcel is listed after 1d 0h with no scan.\n")
    expect run_command("one.csv --now 2027-01-04T10:30:00Z --quiet-after 2h").stdout
      .contains("a: 0h 30m overdue, quiet\n  Look        at York\n")
    expect run_command("one.csv --now 2027-01-04T07:59:59Z") == CommandResult {
      exit_code: 2,
      stderr: "parcels: --now is before the latest scan, at 2027-01-04T08:00:00.000Z\n",
    }
  })
}

test "--now may be the time of the latest scan" with scenarios {
  with_tool(() => {
    expect run_command("one.csv --now 2027-01-04T08:00:00Z") == run_command("one.csv")
  })
}

test "the calendar's two ends and the widest options don't overflow" with scenarios {
  input = """
    parcel,time,place,event
    a,0000-01-01T00:00:00Z,Leeds,departed
    b,0000-01-01T00:00:00Z,Leeds,departed
    c,0000-01-01T00:00:00Z,Leeds,departed
    a,9999-12-31T23:59:59Z,York,arrived
    b,9999-12-31T23:59:59Z,York,arrived
    """
  window = each("0s", "30000y")
  with_tool(() => {
    expect run_on(input, "--window {window}").stdout
      .contains("c: 0h 0m overdue, not scanned off its load")
    expect run_on(input, "--window {window} --quiet-after 30000y").stdout
      .contains("None. A parcel is listed after")
  })
}

test "--only prints one part of the report" with scenarios {
  [summary, ..] = example_report.lines() else panic("the report has a first line")
  with_tool(() => {
    parts = ["loads", "journeys", "search"].map(part => {
      Text(run_command("example.csv --only {part}").stdout.trim_prefix("{summary}\n"))
    })

    expect "{summary}\n{parts.join("")}" == example_report
  })
}

test "--parcel prints one parcel, but still uses its companions" with scenarios {
  with_tool(() => {
    output = run_command("example.csv --parcel P4").stdout
    expect output.contains("P4: 1d 15h overdue, left behind") and output.contains("\nL1 ")
    expect not output.contains("P5") and not output.contains("L2")
    expect run_command("example.csv --parcel P4 --parcel P9")
      == CommandResult { exit_code: 2, stderr: "parcels: there are no scans of parcel P9\n" }
  })
}

const only_once = CommandResult {
  exit_code: 2,
  stderr: "parcels: --searches may be given only once\n",
}

test "a second --searches is refused" with scenarios {
  with_tool(() => {
    write_file("derby.csv", log_of("P4: 06T10:05 Derby found"))
    write_file("exeter.csv", log_of("06T11:30 Exeter swept"))
    expect run_command("example.csv --only sheets --searches derby.csv --searches exeter.csv")
      == only_once
  })
}

table LogOption | words: Str {
  apart         | "--searches log.csv"
  joined        | "--searches=log.csv"
  piped         | "--searches -"
  unreadable    | "--searches x"
}

test "no log is ever dropped, wherever it's named and however" (given: List<LogOption>, seed: u16)
    with scenarios {
  var words = given.map(option => option.words), rng = random.new(seed)
  words.extend(["example.csv", "--only sheets", "--parcel P4", "--window 1m --window 30m"])
  rng.shuffle(edit words)
  log = log_of("P4: 06T10:05 Derby found")
  found = "Found: 1 parcel\n  P4: at Derby, 2027-01-06 10:05"
  with_tool(() => {
    write_file("log.csv", log)
    outcome = run_command(words.join(" "), input: log)
    if given.size > 1 {
      expect outcome == only_once
    } else if given is [:apart | :joined | :piped] {
      expect outcome == printed_part(example_counts, example_heading, found)
    }
  })
}

test "a file's name isn't taken for a second --searches" with scenarios {
  with_tool(() => {
    write_file("--searches", one_scan)
    expect run_command("--searches - -- --searches", input: log_of(""))
      == run_command("one.csv --searches -", input: log_of(""))
  })
}
