// These tests run the real main on a simulated machine.
import random
import server/scenarios { CommandResult, run_command, write_file }
import ./end_to_end/helpers { example, example_report, one_scan }

pub fn with_tool(scene: fn()) {
  scenarios.run(
    main,
    autostart: false,
    files: [("one.csv", one_scan), ("example.csv", example)],
    scene,
  )
}

test "scans come from a file or from standard input" with scenarios {
  with_tool(() => {
    expect run_command("one.csv").stdout.starts_with("1 parcel, 1 scan")
    expect run_command("-", input: one_scan) == run_command("one.csv")
  })
}

test "bad scans exit with 1, and a missing file with 2" with scenarios {
  with_tool(() => {
    expect run_command("-", input: "{one_scan}a,2027-01-04T09:00:00Z,,seen\n")
      == CommandResult { exit_code: 1, stderr: "parcels: line 3: the place is blank\n" }
    expect run_command("x")
      == CommandResult { exit_code: 2, stderr: "parcels: \"x\": no such file or folder\n" }
  })
}

test "--window says how close together a load's scans are" with scenarios {
  input = """
    parcel,time,place,event
    a,2027-01-04T08:00:00Z,Leeds,departed
    b,2027-01-04T08:40:00Z,Leeds,departed
    a,2027-01-04T12:00:00Z,York,arrived
    b,2027-01-04T12:05:00Z,York,arrived
    """
  with_tool(() => {
    expect run_command("-", input: input).stdout.contains("LOADS\nNone.\n")
    expect run_command("- --window 1h", input: input).stdout
      .contains("L1    Leeds  2027-01-04 08:40  York  2027-01-04 12:00        2\n")
    expect run_command("- --window=-1h", input: input).exit_code == 2
  })
}

test "a journey shows its scans, its loads, and the moves that no load accounts for"
    with scenarios {
  input = """
    parcel,time,place,event
    a,2027-01-04T08:00:00Z,Leeds,departed
    a,2027-01-04T12:00:00Z,York,arrived
    a,2027-01-04T15:00:00Z,Hull,departed
    a,2027-01-04T16:00:00Z,Goole,delivered
    b,2027-01-04T08:10:00Z,Leeds,departed
    b,2027-01-04T12:05:00Z,York,arrived
    """
  journey = """
    a
      2027-01-04 08:00  departed   Leeds
                        rode       L1 Leeds -> York
      2027-01-04 12:00  arrived    York
                        gap        York -> Hull, which no load explains
      2027-01-04 15:00  departed   Hull
                        moved      Hull -> Goole, in no shared load
      2027-01-04 16:00  delivered  Goole
    """
  with_tool(() => {
    expect run_command("-", input: input).stdout.contains(journey)
  })
}

test "control characters in the scans don't reach the terminal" with scenarios {
  input = "parcel,time,place,event\n\"a\nb\",2027-01-04T08:00:00Z,\u{1b}[2J,seen\n"
  with_tool(() => {
    output = run_command("-", input: input).stdout
    expect output.contains("a\u{fffd}b\n") and not output.contains("\u{1b}")
  })
}

test "an inferred leg is labeled, and shows its times" with scenarios {
  input = """
    parcel,time,place,event
    a,2027-01-04T08:00:00Z,Leeds,departed
    a,2027-01-04T12:00:00Z,York,arrived
    b,2027-01-04T08:10:00Z,Leeds,departed
    b,2027-01-04T12:05:00Z,York,arrived
    c,2027-01-04T07:00:00Z,Leeds,seen
    c,2027-01-04T15:00:00Z,York,delivered
    """
  journey = """
    c
      2027-01-04 07:00  seen       Leeds
                        INFERRED   L1 Leeds -> York, 2027-01-04 08:10 to 12:00
      2027-01-04 15:00  delivered  York
    """
  with_tool(() => {
    expect run_command("-", input: input).stdout.contains(journey)
  })
}

test "a leg that runs overnight shows both days, and a trip alone is a move" with scenarios {
  night = ["2027-01-04T22:00:00Z,Leeds,departed", "2027-01-05T03:00:00Z,York,arrived"]
  rows = rows_of("a", night) + rows_of("b", night) + rows_of("c", [
    "2027-01-04T20:00:00Z,Leeds,seen",
    "2027-01-05T08:00:00Z,York,departed",
    "2027-01-05T09:00:00Z,Hull,arrived",
  ])
  journey = """
    c
      2027-01-04 20:00  seen       Leeds
                        INFERRED   L1 Leeds -> York, 2027-01-04 22:00 to 2027-01-05 03:00
      2027-01-05 08:00  departed   York
                        moved      York -> Hull, in no shared load
      2027-01-05 09:00  arrived    Hull
    """
  with_tool(() => {
    expect run_command("-", input: "parcel,time,place,event\n{rows}").stdout.contains(journey)
  })
}

test "--now may be the time of the latest scan" with scenarios {
  with_tool(() => {
    expect run_command("one.csv --now 2027-01-04T08:00:00Z") == run_command("one.csv")
  })
}

test "the example's whole report, whatever the order of its rows" (seed: u16) with scenarios {
  var rows = example.lines(), rng = random.new(seed)
  rng.shuffle(edit rows[1..])
  with_tool(() => {
    expect run_command("-", input: rows.join("\n")) == CommandResult { stdout: example_report }
  })
}

test "--now and --quiet-after say when a parcel is quiet" with scenarios {
  with_tool(() => {
    expect run_command("one.csv").stdout
      .ends_with("None. A parcel is listed after 1d 0h with no scan.\n")
    expect run_command("one.csv --now 2027-01-04T10:30:00Z --quiet-after 2h").stdout
      .contains("a: 0h 30m overdue, quiet\n  Look        at York\n")
    expect run_command("one.csv --now 2027-01-04T07:59:59Z") == CommandResult {
      exit_code: 2,
      stderr: "parcels: --now is before the latest scan, at 2027-01-04T08:00:00.000Z\n",
    }
  })
}

test "a file with no scans has an empty report" with scenarios {
  with_tool(() => {
    expect run_command("-", input: "parcel,time,place,event\n")
      == CommandResult { stdout: "0 parcels, 0 scans, 0 shared loads. Times are in UTC.\n" }
  })
}

test "--only prints one part of the report" with scenarios {
  [summary, ..] = example_report.lines() else panic("the report has a first line")
  with_tool(() => {
    parts = ["loads", "journeys", "search"].map(part => {
      Text(run_command("example.csv --only {part}").stdout.trim_prefix("{summary}\n"))
    })

    expect "{summary}\n{parts.join("")}" == example_report
  })
}

test "--parcel prints one parcel, but still uses its companions" with scenarios {
  with_tool(() => {
    output = run_command("example.csv --parcel P4").stdout
    expect output.contains("P4: 1d 15h overdue, left behind") and output.contains("\nL1 ")
    expect not output.contains("P5") and not output.contains("L2")
    expect run_command("example.csv --parcel P4 --parcel P9")
      == CommandResult { exit_code: 2, stderr: "parcels: there are no scans of parcel P9\n" }
  })
}

test "a damaged file gets a report or a message" (position: u16, new_byte: u8?) with scenarios {
  var input = copy example.bytes
  index = Int(position) % input.size
  if new_byte is some(byte) { input[index] = byte } else { input.truncate(index) }
  with_tool(() => {
    write_file("damaged.csv", input)
    outcome = run_command("damaged.csv")
    if outcome.exit_code == 0 {
      expect outcome.stderr.is_empty() and outcome.stdout.contains("Times are in UTC.")
    } else {
      expect outcome.exit_code == 1 and outcome.stdout.is_empty()
      expect outcome.stderr.starts_with("parcels: ")
    }
  })
}

test "the calendar's two ends and the widest options don't overflow" with scenarios {
  input = """
    parcel,time,place,event
    a,0000-01-01T00:00:00Z,Leeds,departed
    b,0000-01-01T00:00:00Z,Leeds,departed
    c,0000-01-01T00:00:00Z,Leeds,departed
    a,9999-12-31T23:59:59Z,York,arrived
    b,9999-12-31T23:59:59Z,York,arrived
    """
  window = each("0s", "30000y")
  with_tool(() => {
    expect run_command("- --window {window}", input: input).stdout
      .contains("c: 0h 0m overdue, not scanned off its load")
    expect run_command("- --window {window} --quiet-after 30000y", input: input).stdout
      .contains("None. A parcel is listed after")
  })
}

fn rows_of(id: Str, scans: [Str]) -> Text { scans.map(scan => "{id},{scan}\n").join("") }

// Each of these parcels has the same scans, such as "04T08:00 Derby departed" in January 2027.
fn alike(ids: Str, scans: [Str]) -> Text {
  cells = scans.map(scan => {
    [time, place, event] = scan.words().list() else panic("a scan has three words")
    "2027-01-{time}:00Z,{place},{event}"
  })

  ids.words().map(id => rows_of(id, cells.map(each => each[..]))).join("")
}

fn truck_to_derby(ids: Str, day: Str) -> Text {
  alike(ids, ["{day}T08:00 Leeds departed", "{day}T10:30 Derby arrived"])
}

// A and B go on from Derby to Bristol, and C to Stoke. P, Q and R are quiet.
fn three_quiet_parcels() -> Text {
  "parcel,time,place,event\n"
    + truck_to_derby("A B", "04")
    + alike("A B", [
      "04T14:00 Derby departed",
      "04T17:15 Bristol arrived",
      "05T11:00 Bristol delivered",
    ])
    + alike("C", [
      "04T08:05 Leeds departed",
      "04T10:32 Derby arrived",
      "04T16:00 Stoke seen",
      "06T09:00 Stoke delivered",
    ])
    + alike("P", ["04T08:07 Leeds departed", "04T10:36 Derby arrived"])
    + alike("Q", ["04T08:10 Leeds departed"])
    + alike("R", ["05T06:00 Exeter seen"])
}

const three_quiet_counts = "6 parcels, 18 scans, 2 shared loads"

fn sheets_report(counts: Str, groups: Str) -> CommandResult {
  heading = "SEARCH SHEETS as of 2027-01-06 09:00"
  CommandResult { stdout: "{counts}. Times are in UTC.\n\n{heading}\n{groups}\n" }
}

const unsearched_sheets = """
  Look at Derby: 2 parcels
    Q: 1d 22h overdue, left behind; departed Leeds, 2027-01-04 08:10
    P: 1d 15h overdue, left behind; arrived Derby, 2027-01-04 10:36

  Look at Exeter: 1 parcel
    R: 3h 0m overdue, quiet; seen Exeter, 2027-01-05 06:00
  """

test "--only sheets puts each listed parcel on the sheet of its first place" with scenarios {
  with_tool(() => {
    expect run_command("- --only sheets", input: three_quiet_parcels())
      == sheets_report(three_quiet_counts, unsearched_sheets)
    expect run_command("- --only sheets --parcel A", input: three_quiet_parcels())
      == sheets_report(three_quiet_counts, "None.")
  })
}

// Each search is written as "P 06T10:00 Derby missing", and a sweep as "06T10:00 Derby swept".
fn log_of(searches: [Str]) -> Text {
  rows = searches.map(search => {
    if search.ends_with(" swept") { return alike("-", [search]).trim_prefix("-") }
    (id, some(rest)) = search.cut(' ') else panic("a search has four words")
    alike(id, [rest])
  })

  "parcel,time,place,result\n{rows.join("")}"
}

fn run_with_log(options: Str, scans: Str, log: Str) -> CommandResult {
  write_file("log.csv", log)
  run_command("- --searches log.csv {options}", input: scans)
}

const sheets_on_the_6th = "--only sheets --now 2027-01-06T09:00:00Z"

test "a search in vain sends a parcel to its next place, until none is left" with scenarios {
  log = """
    Who;Result;Place;Parcel;Time
    day shift;Missing;DERBY;P;2027-01-06T10:00:00Z
    day shift;Missing;Derby;Q;2027-01-06T10:00:00Z
    day shift;Missing;Bristol;Q;2027-01-06T10:10:00Z
    day shift;Missing;Exeter;R;2027-01-06T10:20:00Z
    day shift;Missing;Leeds;R;2027-01-06T10:20:00Z
    day shift;Found;Hull;Z;2027-01-06T10:20:00Z
    """
  groups = """
    Look at Leeds: 1 parcel
      Q: 1d 22h overdue, left behind; departed Leeds, 2027-01-04 08:10; not at Derby, Bristol

    Look at Bristol: 1 parcel
      P: 1d 15h overdue, left behind; arrived Derby, 2027-01-04 10:36; not at Derby

    Nowhere left to look: 1 parcel
      R: 3h 0m overdue, quiet; seen Exeter, 2027-01-05 06:00; not at Exeter
    """
  with_tool(() => {
    expect run_with_log("--only sheets", three_quiet_parcels(), log)
      == sheets_report(three_quiet_counts, groups)
  })
}

test "a search before the parcel could have been there rules nothing out" with scenarios {
  scans = "parcel,time,place,event\n"
    + truck_to_derby("A B C", "04")
    + alike("A B C", [
      "04T14:00 Derby departed",
      "04T17:15 Bristol arrived",
      "05T11:00 Bristol delivered",
    ])
    + alike("D E", [
      "04T08:02 Leeds departed",
      "04T10:31 Derby arrived",
      "05T11:00 Matlock delivered",
    ])
    + alike("P R", ["04T08:07 Leeds departed", "04T10:36 Derby arrived"])
    + alike("Q S", ["04T08:10 Leeds departed"])
  log = log_of([
    "Q 04T10:29 Derby missing",
    "S 04T10:30 Derby missing",
    "P 04T10:36 Derby missing",
    "R 04T10:37 Derby missing",
    "R 04T17:14 Bristol missing",
  ])
  groups = """
    Look at Derby: 2 parcels
      Q: 1d 22h overdue, left behind; departed Leeds, 2027-01-04 08:10
      P: 22h 0m overdue, left behind; arrived Derby, 2027-01-04 10:36

    Look at Leeds: 1 parcel
      S: 1d 22h overdue, left behind; departed Leeds, 2027-01-04 08:10; not at Derby

    Look at Bristol: 1 parcel
      R: 22h 0m overdue, left behind; arrived Derby, 2027-01-04 10:36; not at Derby
    """
  with_tool(() => {
    expect run_with_log(sheets_on_the_6th, scans, log)
      == sheets_report("9 parcels, 27 scans, 2 shared loads", groups)
  })
}

test "a place that two loads lead to is ruled out only once both have arrived" with scenarios {
  scans = "parcel,time,place,event\n"
    + alike("A B", [
      "04T01:00 Leeds departed",
      "04T03:20 Derby arrived",
      "04T08:20 York seen",
      "04T13:20 York delivered",
    ])
    + alike("C D", ["04T07:50 Derby departed", "04T10:00 Stoke arrived"])
    + alike("E F", ["04T08:10 Derby departed", "04T11:40 Stoke arrived"])
    + alike("C D E F", ["04T15:00 Stoke delivered"])
    + alike("P Q", ["04T01:02 Leeds departed", "04T03:24 Derby arrived", "04T08:00 Derby departed"])
    + alike("V", ["04T08:02 Derby departed", "04T09:20 Derby delivered"])
  log = log_of([
    "P 04T10:20 Derby missing",
    "P 04T10:50 Stoke missing",
    "Q 04T10:20 Derby missing",
    "Q 04T11:40 Stoke missing",
  ])
  groups = """
    Look at Stoke: 1 parcel
      P: 1d 1h overdue, quiet; departed Derby, 2027-01-04 08:00; not at Derby

    Nowhere left to look: 1 parcel
      Q: 1d 1h overdue, quiet; departed Derby, 2027-01-04 08:00; not at Derby, Stoke
    """
  with_tool(() => {
    expect run_with_log(sheets_on_the_6th, scans, log)
      == sheets_report("9 parcels, 28 scans, 3 shared loads", groups)
  })
}

test "with a log, the sheets end the full report, and --parcel narrows them" with scenarios {
  log = log_of(["P 06T10:00 Derby missing", "P 06T10:00 Bristol missing", "Q 06T10:00 Leeds found"])
  sheet = """
    SEARCH SHEETS as of 2027-01-06 09:00
    Look at Stoke: 1 parcel
      P: 1d 15h overdue, left behind; arrived Derby, 2027-01-04 10:36; not at Derby, Bristol
    """
  with_tool(() => {
    scans = three_quiet_parcels()
    expect run_with_log("--parcel P", scans, log)
      == CommandResult { stdout: "{run_command("- --parcel P", input: scans).stdout}\n{sheet}\n" }
    expect run_with_log("--parcel A --only sheets", scans, log_of(["A 06T10:00 Derby found"]))
      == sheets_report(three_quiet_counts, "None.")
    for part in ["loads", "journeys", "search"] {
      expect run_with_log("--only {part}", scans, log)
        == run_command("- --only {part}", input: scans)
    }
  })
}

test "a log may be just a header, and may come from standard input" with scenarios {
  with_tool(() => {
    write_file("scans.csv", three_quiet_parcels())
    expect run_command("scans.csv --only sheets --searches -", input: log_of([]))
      == sheets_report(three_quiet_counts, unsearched_sheets)
    expect run_with_log("--only sheets", "parcel,time,place,event\n", log_of([]))
      == CommandResult { stdout: "0 parcels, 0 scans, 0 shared loads. Times are in UTC.\n" }
  })
}

test "a bad log exits with 1 and no report, whichever part was asked for" with scenarios {
  log = log_of(["P 04T11:40 Derby missing", "P 04T13:20 Derby maybe"])
  options = each("", "--only sheets", "--only loads")
  scans = each(one_scan, "parcel,time,place,event\n")
  with_tool(() => {
    expect run_with_log(options, scans, log) == CommandResult {
      exit_code: 1,
      stderr: "parcels: search log: line 3: expected missing, found or swept, but got \"maybe\"\n",
    }
  })
}

test "a sweep that names a parcel is a bad row, and so is any other that doesn't" with scenarios {
  start = "{log_of([])},2027-01-06T14:00:00Z,Derby,swept\n"
  named = "{start}P5,2027-01-06T15:00:00Z,Leeds,swept\n"
  blank = "{start}P4,2027-01-06T14:00:00Z,Derby,found\n,2027-01-06T15:00:00Z,Leeds,missing\n"
  with_tool(() => {
    expect run_with_log("--only loads", example, named) == CommandResult {
      exit_code: 1,
      stderr: "parcels: search log: line 3: a swept row can't name a parcel\n",
    }

    expect run_with_log("--only sheets", example, blank) == CommandResult {
      exit_code: 1,
      stderr: "parcels: search log: line 4: the parcel is blank\n",
    }
  })
}

test "a log that can't be read, or standard input twice, exits with 2" with scenarios {
  with_tool(() => {
    expect run_command("one.csv --searches x") == CommandResult {
      exit_code: 2,
      stderr: "parcels: search log: \"x\": no such file or folder\n",
    }

    expect run_command("- --searches -", input: one_scan) == CommandResult {
      exit_code: 2,
      stderr: "parcels: the scans and the search log can't both be standard input\n",
    }
  })
}

test "a parcel is found by its latest find, unless it was scanned or missed since" with scenarios {
  scans = "parcel,time,place,event\n"
    + alike("P", ["04T10:00 Derby seen"])
    + alike("Q", ["04T10:10 Derby seen", "04T16:40 Derby seen"])
    + alike("R", ["04T10:20 Derby seen"])
    + alike("S", ["04T10:30 Derby seen"])
    + alike("T", ["04T10:40 Derby seen", "04T15:00 Derby delivered"])
  log = log_of([
    "P 04T11:40 derby found",
    "P 05T09:20 Annex found",
    "P 05T11:00 Derby missing",
    "Q 04T11:40 Derby found",
    "R 04T11:40 Derby found",
    "R 04T13:20 Annex found",
    "R 04T13:20 annex missing",
    "S 04T11:40 Derby missing",
    "S 05T12:40 derby found",
    "T 05T12:40 Derby found",
  ])
  groups = """
    Look at Derby: 2 parcels
      R: 22h 40m overdue, quiet; seen Derby, 2027-01-04 10:20
      Q: 16h 20m overdue, quiet; seen Derby, 2027-01-04 16:40

    Found: 2 parcels
      P: at Annex, 2027-01-05 09:20
      S: at Derby, 2027-01-05 12:40
    """
  with_tool(() => {
    expect run_with_log(sheets_on_the_6th, scans, log)
      == sheets_report("5 parcels, 7 scans, 0 shared loads", groups)
  })
}

test "places come before Nowhere left to look, and Found is last" with scenarios {
  log = log_of([
    "Q 06T10:00 EXETER found",
    "P 06T10:00 Derby missing",
    "P 06T10:00 Bristol missing",
    "P 06T10:00 Stoke missing",
  ])
  groups = """
    Look at Exeter: 1 parcel
      R: 3h 0m overdue, quiet; seen Exeter, 2027-01-05 06:00

    Nowhere left to look: 1 parcel
      P: 1d 15h overdue, left behind; arrived Derby, 2027-01-04 10:36; not at Derby, Bristol, Stoke

    Found: 1 parcel
      Q: at Exeter, 2027-01-06 10:00
    """
  with_tool(() => {
    expect run_with_log("--only sheets", three_quiet_parcels(), log)
      == sheets_report(three_quiet_counts, groups)
    expect run_with_log("--only sheets --parcel Q", three_quiet_parcels(), log).stdout
      .ends_with("  Q: at Exeter, 2027-01-06 10:00\n")
  })
}

fn example_sheets(groups: Str, counts: Str = "6 parcels, 17 scans") -> CommandResult {
  heading = "SEARCH SHEETS as of 2027-01-06 09:15"
  CommandResult { stdout: "{counts}, 2 shared loads. Times are in UTC.\n\n{heading}\n{groups}\n" }
}

test "a sweep sends each parcel on to its next place, and doesn't move the present" with scenarios {
  log = log_of(["06T14:00 Derby swept"])
  bristol = """
    Look at Bristol: 1 parcel
      P4: 1d 15h overdue, left behind; arrived Derby, 2027-01-04 10:36; not at Derby
    """
  groups = """
    Look at Leeds: 1 parcel
      P5: 1d 22h overdue, left behind; departed Leeds, 2027-01-04 08:10; not at Derby

    {bristol}

    Look at Exeter: 1 parcel
      P6: 3h 15m overdue, quiet; seen Exeter, 2027-01-05 06:00
    """
  with_tool(() => {
    expect run_with_log("--only sheets", example, log) == example_sheets(groups)
    without = run_command("example.csv --parcel P4").stdout
    expect run_with_log("--parcel P4", example, log)
      == CommandResult { stdout: "{without}\nSEARCH SHEETS as of 2027-01-06 09:15\n{bristol}\n" }
  })
}

test "a found parcel stays found, whenever its place is swept" with scenarios {
  log = log_of([
    "P4 06T10:00 Derby found",
    "06T10:00 Derby swept",
    "07T10:00 Derby swept",
    "P6 06T11:00 Exeter found",
    "P6 06T11:00 annex found",
    "06T12:00 Annex swept",
  ])
  groups = """
    Look at Leeds: 1 parcel
      P5: 1d 22h overdue, left behind; departed Leeds, 2027-01-04 08:10; not at Derby

    Found: 2 parcels
      P4: at Derby, 2027-01-06 10:00
      P6: at annex, 2027-01-06 11:00
    """
  with_tool(() => {
    expect run_with_log("--only sheets", example, log) == example_sheets(groups)
  })
}

test "a sweep shows only on the lines of parcels that have its place" with scenarios {
  log = """
    Result,place,time,parcel
    swept,Exeter,2027-01-05T06:00:00Z,
    SWEPT,bristol,2027-01-05T10:00:00+01:00,{" "}
    Swept,York,2027-01-05T09:00:00Z,
    """
  groups = """
    Look at Derby: 2 parcels
      P5: 1d 22h overdue, left behind; departed Leeds, 2027-01-04 08:10; not at Bristol
      P4: 1d 15h overdue, left behind; arrived Derby, 2027-01-04 10:36; not at Bristol

    Look at Exeter: 1 parcel
      P6: 3h 15m overdue, quiet; seen Exeter, 2027-01-05 06:00
    """
  with_tool(() => {
    expect run_with_log("--only sheets", example, log) == example_sheets(groups)
  })
}

test "sweeps and missing rows add up, in any order" with scenarios {
  log = log_of([
    "06T08:00 Bristol swept",
    "P5 06T08:30 Derby missing",
    "05T07:00 Leeds swept",
    "05T06:01 Exeter swept",
    "03T12:00 Exeter swept",
  ])
  groups = """
    Look at Derby: 1 parcel
      P4: 1d 15h overdue, left behind; arrived Derby, 2027-01-04 10:36; not at Bristol

    Nowhere left to look: 2 parcels
      P5: 1d 22h overdue, left behind; departed Leeds, 2027-01-04 08:10; not at Derby, Leeds, Bristol
      P6: 3h 15m overdue, quiet; seen Exeter, 2027-01-05 06:00; not at Exeter
    """
  with_tool(() => {
    expect run_with_log("--only sheets", example, log) == example_sheets(groups)
  })
}

test "a sweep doesn't count for a parcel that has been scanned since" with scenarios {
  scans = example + alike("P7 P8", ["04T09:00 Exeter seen"]) + alike("P8", ["05T08:00 Exeter seen"])
  groups = """
    Look at Derby: 2 parcels
      P5: 1d 22h overdue, left behind; departed Leeds, 2027-01-04 08:10
      P4: 1d 15h overdue, left behind; arrived Derby, 2027-01-04 10:36

    Look at Exeter: 2 parcels
      P6: 3h 15m overdue, quiet; seen Exeter, 2027-01-05 06:00
      P8: 1h 15m overdue, quiet; seen Exeter, 2027-01-05 08:00

    Nowhere left to look: 1 parcel
      P7: 1d 0h overdue, quiet; seen Exeter, 2027-01-04 09:00; not at Exeter
    """
  with_tool(() => {
    expect run_with_log("--only sheets", scans, log_of(["04T20:00 Exeter swept"]))
      == example_sheets(groups, counts: "8 parcels, 20 scans")
  })
}

// P5 left Leeds at 08:10. Its truck reached Derby at 10:30, and its companions Bristol at 17:15.
test "a sweep before the parcel could have been there rules nothing out" with scenarios {
  early = log_of(["04T10:29 Derby swept", "04T17:14 Bristol swept"])
  in_time = log_of(["04T10:30 Derby swept", "04T17:15 Bristol swept"])
  lead = "P5: 1d 22h overdue, left behind; departed Leeds, 2027-01-04 08:10"
  with_tool(() => {
    expect run_with_log("--only sheets --parcel P5", example, early)
      == example_sheets("Look at Derby: 1 parcel\n  {lead}")
    expect run_with_log("--only sheets --parcel P5", example, in_time)
      == example_sheets("Look at Leeds: 1 parcel\n  {lead}; not at Derby, Bristol")
  })
}

test "no name from the log can break a line, in the sheets or in a message" with scenarios {
  breaker = each("\n", "\r", "\u{1b}", "\u{85}", "\u{2028}", "\u{2029}")
  name = "\"Back{breaker}room\""
  start = "{log_of([])}R,2027-01-06T10:00:00Z"
  with_tool(() => {
    expect run_with_log("--only sheets --parcel R", three_quiet_parcels(), "{start},{name},found")
      == sheets_report(
        three_quiet_counts,
        "Found: 1 parcel\n  R: at Back\u{fffd}room, 2027-01-06 10:00",
      )
    refused = run_with_log("", one_scan, "{start},York,{name}")
    expect refused.exit_code == 1 and not refused.stderr.trim_end().contains(breaker)
  })
}

test "a damaged log gets a message, or changes only the sheets" (position: u16, new_byte: u8?)
    with scenarios {
  var log = log_of(["P4 06T10:00 Derby missing", "P5 06T10:00 Leeds found"]).into_bytes()
  index = Int(position) % log.size
  if new_byte is some(byte) { log[index] = byte } else { log.truncate(index) }
  with_tool(() => {
    write_file("log.csv", log)
    outcome = run_command("example.csv --searches log.csv")
    if outcome.exit_code == 0 {
      expect outcome.stdout.starts_with("{example_report}\nSEARCH SHEETS as of 2027-01-06 09:15\n")
    } else {
      expect outcome.exit_code == 1 and outcome.stdout.is_empty()
      expect outcome.stderr.starts_with("parcels: search log: line ")
    }
  })
}

const readme: Str = embed "../README.md"
const example_log: Str = embed "../examples/searches.csv"
const example_sweep: Str = embed "../examples/sweep.csv"

fn indented(text: Str) -> Text {
  text.lines().map(line => if line.is_empty() { "" } else { "    {line}" }).join("\n")
}

test "the README's round shows what's really printed" with scenarios {
  (options, log) =
    each(("", example_log), ("--searches -", example_log), ("--searches -", example_sweep))
  with_tool(() => {
    output = run_command("example.csv --only sheets {options}", input: log).stdout
    (_, some(section)) = output.cut_text("\n\n") else panic("the sheets follow the counts")
    expect readme.contains(indented(section)) and readme.contains(indented(log))
  })
}

test "scans with semicolons are read, though an address has more commas" with scenarios {
  input = """
    parcel;time;place;event;to (name, street, town, county, postcode, country)
    a;2027-01-04T08:00:00Z;York;seen;J Smith, 1 High St, York, Yorks, YO1 1AA, UK
    """
  with_tool(() => {
    expect run_command("-", input: input) == run_command("one.csv")
  })
}

test "a log with commas is read, though a note has lines with semicolons" with scenarios {
  log = """
    parcel,time,place,result,notes
    P4,2027-01-06T10:00:00Z,Derby,found,"cage 1; no
    cage 2; no
    cage 3; yes"
    """
  with_tool(() => {
    expect run_with_log("--only sheets --parcel P4", example, log)
      == example_sheets("Found: 1 parcel\n  P4: at Derby, 2027-01-06 10:00")
  })
}

const only_once = CommandResult {
  exit_code: 2,
  stderr: "parcels: --searches may be given only once\n",
}

test "a second --searches is refused" with scenarios {
  with_tool(() => {
    write_file("derby.csv", log_of(["P4 06T10:05 Derby found"]))
    write_file("exeter.csv", log_of(["06T11:30 Exeter swept"]))
    expect run_command("example.csv --only sheets --searches derby.csv --searches exeter.csv")
      == only_once
  })
}

table LogOption | words: Str {
  apart         | "--searches log.csv"
  joined        | "--searches=log.csv"
  piped         | "--searches -"
  unreadable    | "--searches x"
}

test "no log is ever dropped, wherever it's named and however" (given: List<LogOption>, seed: u16)
    with scenarios {
  var words = given.map(option => option.words), rng = random.new(seed)
  words.extend(["example.csv", "--only sheets", "--parcel P4", "--window 1m --window 30m"])
  rng.shuffle(edit words)
  log = log_of(["P4 06T10:05 Derby found"])
  with_tool(() => {
    write_file("log.csv", log)
    outcome = run_command(words.join(" "), input: log)
    if given.size > 1 {
      expect outcome == only_once
    } else if given is [:apart | :joined | :piped] {
      expect outcome == example_sheets("Found: 1 parcel\n  P4: at Derby, 2027-01-06 10:05")
    }
  })
}

test "a file's name isn't taken for a second --searches" with scenarios {
  with_tool(() => {
    write_file("--searches", one_scan)
    expect run_command("--searches - -- --searches", input: log_of([]))
      == run_command("one.csv --searches -", input: log_of([]))
  })
}
