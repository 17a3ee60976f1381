// These tests run the real main on a simulated machine.
import random
import server/scenarios { CommandResult, run_command, write_file }
import ./end_to_end/helpers { example, example_report, one_scan }

pub fn with_tool(scene: fn()) {
  scenarios.run(
    main,
    autostart: false,
    files: [("one.csv", one_scan), ("example.csv", example)],
    scene,
  )
}

test "scans come from a file or from standard input" with scenarios {
  with_tool(() => {
    expect run_command("one.csv").stdout.starts_with("1 parcel, 1 scan")
    expect run_command("-", input: one_scan) == run_command("one.csv")
  })
}

test "bad scans exit with 1, and a missing file with 2" with scenarios {
  with_tool(() => {
    expect run_command("-", input: "{one_scan}a,2027-01-04T09:00:00Z,,seen\n")
      == CommandResult { exit_code: 1, stderr: "parcels: line 3: the place is blank\n" }
    expect run_command("x")
      == CommandResult { exit_code: 2, stderr: "parcels: \"x\": no such file or folder\n" }
  })
}

test "--window says how close together a load's scans are" with scenarios {
  input = """
    parcel,time,place,event
    a,2027-01-04T08:00:00Z,Leeds,departed
    b,2027-01-04T08:40:00Z,Leeds,departed
    a,2027-01-04T12:00:00Z,York,arrived
    b,2027-01-04T12:05:00Z,York,arrived
    """
  with_tool(() => {
    expect run_command("-", input: input).stdout.contains("LOADS\nNone.\n")
    expect run_command("- --window 1h", input: input).stdout
      .contains("L1    Leeds  2027-01-04 08:40  York  2027-01-04 12:00        2\n")
    expect run_command("- --window=-1h", input: input).exit_code == 2
  })
}

test "control characters in the scans don't reach the terminal" with scenarios {
  input = "parcel,time,place,event\n\"a\nb\",2027-01-04T08:00:00Z,\u{1b}[2J,seen\n"
  with_tool(() => {
    output = run_command("-", input: input).stdout
    expect output.contains("a\u{fffd}b\n") and not output.contains("\u{1b}")
  })
}

test "--now may be the time of the latest scan" with scenarios {
  with_tool(() => {
    expect run_command("one.csv --now 2027-01-04T08:00:00Z") == run_command("one.csv")
  })
}

test "the example's whole report, whatever the order of its rows" (seed: u16) with scenarios {
  var rows = example.lines(), rng = random.new(seed)
  rng.shuffle(edit rows[1..])
  with_tool(() => {
    expect run_command("-", input: rows.join("\n")) == CommandResult { stdout: example_report }
  })
}

test "--now and --quiet-after say when a parcel is quiet" with scenarios {
  with_tool(() => {
    expect run_command("one.csv").stdout
      .ends_with("None. A parcel is listed after 1d 0h with no scan.\n")
    expect run_command("one.csv --now 2027-01-04T10:30:00Z --quiet-after 2h").stdout
      .contains("a: 0h 30m overdue, quiet\n  Look        at York\n")
    expect run_command("one.csv --now 2027-01-04T07:59:59Z") == CommandResult {
      exit_code: 2,
      stderr: "parcels: --now is before the latest scan, at 2027-01-04T08:00:00.000Z\n",
    }
  })
}

test "a file with no scans has an empty report" with scenarios {
  with_tool(() => {
    expect run_command("-", input: "parcel,time,place,event\n")
      == CommandResult { stdout: "0 parcels, 0 scans, 0 shared loads. Times are in UTC.\n" }
  })
}

test "--only prints one part of the report" with scenarios {
  [summary, ..] = example_report.lines() else panic("the report has a first line")
  with_tool(() => {
    parts = ["loads", "journeys", "search"].map(part => {
      Text(run_command("example.csv --only {part}").stdout.trim_prefix("{summary}\n"))
    })

    expect "{summary}\n{parts.join("")}" == example_report
  })
}

test "--parcel prints one parcel, but still uses its companions" with scenarios {
  with_tool(() => {
    output = run_command("example.csv --parcel P4").stdout
    expect output.contains("P4: 1d 15h overdue, left behind") and output.contains("\nL1 ")
    expect not output.contains("P5") and not output.contains("L2")
    expect run_command("example.csv --parcel P4 --parcel P9")
      == CommandResult { exit_code: 2, stderr: "parcels: there are no scans of parcel P9\n" }
  })
}

test "a damaged file gets a report or a message" (position: u16, new_byte: u8?) with scenarios {
  var input = copy example.bytes
  index = Int(position) % input.size
  if new_byte is some(byte) { input[index] = byte } else { input.truncate(index) }
  with_tool(() => {
    write_file("damaged.csv", input)
    outcome = run_command("damaged.csv")
    if outcome.exit_code == 0 {
      expect outcome.stderr.is_empty() and outcome.stdout.contains("Times are in UTC.")
    } else {
      expect outcome.exit_code == 1 and outcome.stdout.is_empty()
      expect outcome.stderr.starts_with("parcels: ")
    }
  })
}

test "the calendar's two ends and the widest options don't overflow" with scenarios {
  input = """
    parcel,time,place,event
    a,0000-01-01T00:00:00Z,Leeds,departed
    b,0000-01-01T00:00:00Z,Leeds,departed
    c,0000-01-01T00:00:00Z,Leeds,departed
    a,9999-12-31T23:59:59Z,York,arrived
    b,9999-12-31T23:59:59Z,York,arrived
    """
  window = each("0s", "30000y")
  with_tool(() => {
    expect run_command("- --window {window}", input: input).stdout
      .contains("c: 0h 0m overdue, not scanned off its load")
    expect run_command("- --window {window} --quiet-after 30000y", input: input).stdout
      .contains("None. A parcel is listed after")
  })
}

fn rows_of(id: Str, scans: [Str]) -> Text { scans.map(scan => "{id},{scan}\n").join("") }

// Each of these parcels has the same scans, such as "04T08:00 Derby departed" in January 2027.
fn alike(ids: Str, scans: [Str]) -> Text {
  cells = scans.map(scan => {
    [time, place, event] = scan.words().list() else panic("a scan has three words")
    "2027-01-{time}:00Z,{place},{event}"
  })

  ids.words().map(id => rows_of(id, cells.map(each => each[..]))).join("")
}

// Each search is written as "P 06T10:00 Derby missing", and a sweep as "06T10:00 Derby swept".
fn log_of(searches: [Str]) -> Text {
  rows = searches.map(search => {
    if search.ends_with(" swept") { return alike("-", [search]).trim_prefix("-") }
    (id, some(rest)) = search.cut(' ') else panic("a search has four words")
    alike(id, [rest])
  })

  "parcel,time,place,result\n{rows.join("")}"
}

fn run_with_log(options: Str, scans: Str, log: Str) -> CommandResult {
  write_file("log.csv", log)
  run_command("- --searches log.csv {options}", input: scans)
}

test "a bad log exits with 1 and no report, whichever part was asked for" with scenarios {
  log = log_of(["P 04T11:40 Derby missing", "P 04T13:20 Derby maybe"])
  options = each("", "--only sheets", "--only loads")
  scans = each(one_scan, "parcel,time,place,event\n")
  with_tool(() => {
    expect run_with_log(options, scans, log) == CommandResult {
      exit_code: 1,
      stderr: "parcels: search log: line 3: expected missing, found or swept, but got \"maybe\"\n",
    }
  })
}

test "a sweep that names a parcel is a bad row, and so is any other that doesn't" with scenarios {
  start = "{log_of([])},2027-01-06T14:00:00Z,Derby,swept\n"
  named = "{start}P5,2027-01-06T15:00:00Z,Leeds,swept\n"
  blank = "{start}P4,2027-01-06T14:00:00Z,Derby,found\n,2027-01-06T15:00:00Z,Leeds,missing\n"
  with_tool(() => {
    expect run_with_log("--only loads", example, named) == CommandResult {
      exit_code: 1,
      stderr: "parcels: search log: line 3: a swept row can't name a parcel\n",
    }

    expect run_with_log("--only sheets", example, blank) == CommandResult {
      exit_code: 1,
      stderr: "parcels: search log: line 4: the parcel is blank\n",
    }
  })
}

test "a log that can't be read, or standard input twice, exits with 2" with scenarios {
  with_tool(() => {
    expect run_command("one.csv --searches x") == CommandResult {
      exit_code: 2,
      stderr: "parcels: search log: \"x\": no such file or folder\n",
    }

    expect run_command("- --searches -", input: one_scan) == CommandResult {
      exit_code: 2,
      stderr: "parcels: the scans and the search log can't both be standard input\n",
    }
  })
}

fn example_sheets(groups: Str, counts: Str = "6 parcels, 17 scans") -> CommandResult {
  heading = "SEARCH SHEETS as of 2027-01-06 09:15"
  CommandResult { stdout: "{counts}, 2 shared loads. Times are in UTC.\n\n{heading}\n{groups}\n" }
}

test "a damaged log gets a message, or changes only the sheets" (position: u16, new_byte: u8?)
    with scenarios {
  var log = log_of(["P4 06T10:00 Derby missing", "P5 06T10:00 Leeds found"]).into_bytes()
  index = Int(position) % log.size
  if new_byte is some(byte) { log[index] = byte } else { log.truncate(index) }
  with_tool(() => {
    write_file("log.csv", log)
    outcome = run_command("example.csv --searches log.csv")
    if outcome.exit_code == 0 {
      expect outcome.stdout.starts_with("{example_report}\nSEARCH SHEETS as of 2027-01-06 09:15\n")
    } else {
      expect outcome.exit_code == 1 and outcome.stdout.is_empty()
      expect outcome.stderr.starts_with("parcels: search log: line ")
    }
  })
}

test "scans with semicolons are read, though an address has more commas" with scenarios {
  input = """
    parcel;time;place;event;to (name, street, town, county, postcode, country)
    a;2027-01-04T08:00:00Z;York;seen;J Smith, 1 High St, York, Yorks, YO1 1AA, UK
    """
  with_tool(() => {
    expect run_command("-", input: input) == run_command("one.csv")
  })
}

test "a log with commas is read, though a note has lines with semicolons" with scenarios {
  log = """
    parcel,time,place,result,notes
    P4,2027-01-06T10:00:00Z,Derby,found,"cage 1; no
    cage 2; no
    cage 3; yes"
    """
  with_tool(() => {
    expect run_with_log("--only sheets --parcel P4", example, log)
      == example_sheets("Found: 1 parcel\n  P4: at Derby, 2027-01-06 10:00")
  })
}

const only_once = CommandResult {
  exit_code: 2,
  stderr: "parcels: --searches may be given only once\n",
}

test "a second --searches is refused" with scenarios {
  with_tool(() => {
    write_file("derby.csv", log_of(["P4 06T10:05 Derby found"]))
    write_file("exeter.csv", log_of(["06T11:30 Exeter swept"]))
    expect run_command("example.csv --only sheets --searches derby.csv --searches exeter.csv")
      == only_once
  })
}

table LogOption | words: Str {
  apart         | "--searches log.csv"
  joined        | "--searches=log.csv"
  piped         | "--searches -"
  unreadable    | "--searches x"
}

test "no log is ever dropped, wherever it's named and however" (given: List<LogOption>, seed: u16)
    with scenarios {
  var words = given.map(option => option.words), rng = random.new(seed)
  words.extend(["example.csv", "--only sheets", "--parcel P4", "--window 1m --window 30m"])
  rng.shuffle(edit words)
  log = log_of(["P4 06T10:05 Derby found"])
  with_tool(() => {
    write_file("log.csv", log)
    outcome = run_command(words.join(" "), input: log)
    if given.size > 1 {
      expect outcome == only_once
    } else if given is [:apart | :joined | :piped] {
      expect outcome == example_sheets("Found: 1 parcel\n  P4: at Derby, 2027-01-06 10:05")
    }
  })
}

test "a file's name isn't taken for a second --searches" with scenarios {
  with_tool(() => {
    write_file("--searches", one_scan)
    expect run_command("--searches - -- --searches", input: log_of([]))
      == run_command("one.csv --searches -", input: log_of([]))
  })
}
