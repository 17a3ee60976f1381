// These tests run the real main on a simulated machine.
import random
import server/scenarios { CommandResult, run_command, write_file }
import ./end_to_end/helpers { example, example_report, one_scan }

pub fn with_tool(scene: fn()) {
  scenarios.run(
    main,
    autostart: false,
    files: [("one.csv", one_scan), ("example.csv", example)],
    scene,
  )
}

test "scans come from a file or from standard input" with scenarios {
  with_tool(() => {
    expect run_command("one.csv").stdout.starts_with("1 parcel, 1 scan")
    expect run_command("-", input: one_scan) == run_command("one.csv")
  })
}

test "bad scans exit with 1, and a missing file with 2" with scenarios {
  with_tool(() => {
    expect run_command("-", input: "{one_scan}a,2027-01-04T09:00:00Z,,seen\n")
      == CommandResult { exit_code: 1, stderr: "parcels: line 3: the place is blank\n" }
    expect run_command("x")
      == CommandResult { exit_code: 2, stderr: "parcels: \"x\": no such file or folder\n" }
  })
}

test "--window says how close together a load's scans are" with scenarios {
  input = """
    parcel,time,place,event
    a,2027-01-04T08:00:00Z,Leeds,departed
    b,2027-01-04T08:40:00Z,Leeds,departed
    a,2027-01-04T12:00:00Z,York,arrived
    b,2027-01-04T12:05:00Z,York,arrived
    """
  with_tool(() => {
    expect run_command("-", input: input).stdout.contains("LOADS\nNone.\n")
    expect run_command("- --window 1h", input: input).stdout
      .contains("L1    Leeds  2027-01-04 08:40  York  2027-01-04 12:00        2\n")
    expect run_command("- --window=-1h", input: input).exit_code == 2
  })
}

test "a journey shows its scans, its loads, and the moves that no load accounts for"
    with scenarios {
  input = """
    parcel,time,place,event
    a,2027-01-04T08:00:00Z,Leeds,departed
    a,2027-01-04T12:00:00Z,York,arrived
    a,2027-01-04T15:00:00Z,Hull,departed
    a,2027-01-04T16:00:00Z,Goole,delivered
    b,2027-01-04T08:10:00Z,Leeds,departed
    b,2027-01-04T12:05:00Z,York,arrived
    """
  journey = """
    a
      2027-01-04 08:00  departed   Leeds
                        rode       L1 Leeds -> York
      2027-01-04 12:00  arrived    York
                        gap        York -> Hull, which no load explains
      2027-01-04 15:00  departed   Hull
                        moved      Hull -> Goole, in no shared load
      2027-01-04 16:00  delivered  Goole
    """
  with_tool(() => {
    expect run_command("-", input: input).stdout.contains(journey)
  })
}

test "control characters in the scans don't reach the terminal" with scenarios {
  input = "parcel,time,place,event\n\"a\nb\",2027-01-04T08:00:00Z,\u{1b}[2J,seen\n"
  with_tool(() => {
    output = run_command("-", input: input).stdout
    expect output.contains("a\u{fffd}b\n") and not output.contains("\u{1b}")
  })
}

test "an inferred leg is labeled, and shows its times" with scenarios {
  input = """
    parcel,time,place,event
    a,2027-01-04T08:00:00Z,Leeds,departed
    a,2027-01-04T12:00:00Z,York,arrived
    b,2027-01-04T08:10:00Z,Leeds,departed
    b,2027-01-04T12:05:00Z,York,arrived
    c,2027-01-04T07:00:00Z,Leeds,seen
    c,2027-01-04T15:00:00Z,York,delivered
    """
  journey = """
    c
      2027-01-04 07:00  seen       Leeds
                        INFERRED   L1 Leeds -> York, 2027-01-04 08:10 to 12:00
      2027-01-04 15:00  delivered  York
    """
  with_tool(() => {
    expect run_command("-", input: input).stdout.contains(journey)
  })
}

test "a leg that runs overnight shows both days, and a trip alone is a move" with scenarios {
  night = ["2027-01-04T22:00:00Z,Leeds,departed", "2027-01-05T03:00:00Z,York,arrived"]
  rows = rows_of("a", night) + rows_of("b", night) + rows_of("c", [
    "2027-01-04T20:00:00Z,Leeds,seen",
    "2027-01-05T08:00:00Z,York,departed",
    "2027-01-05T09:00:00Z,Hull,arrived",
  ])
  journey = """
    c
      2027-01-04 20:00  seen       Leeds
                        INFERRED   L1 Leeds -> York, 2027-01-04 22:00 to 2027-01-05 03:00
      2027-01-05 08:00  departed   York
                        moved      York -> Hull, in no shared load
      2027-01-05 09:00  arrived    Hull
    """
  with_tool(() => {
    expect run_command("-", input: "parcel,time,place,event\n{rows}").stdout.contains(journey)
  })
}

test "a parcel that left in no known load is looked for on the way out" with scenarios {
  with_tool(() => {
    expect search_beside_a_and_b(rows_of("P", ["2027-01-05T08:00:00Z,York,departed"])).stdout
      .contains("P: 3d 4h overdue, quiet\n  Look        on the way out of York\n")
  })
}

test "--now may be the time of the latest scan" with scenarios {
  with_tool(() => {
    expect run_command("one.csv --now 2027-01-04T08:00:00Z") == run_command("one.csv")
  })
}

test "the example's whole report, whatever the order of its rows" (seed: u16) with scenarios {
  var rows = example.lines(), rng = random.new(seed)
  rng.shuffle(edit rows[1..])
  with_tool(() => {
    expect run_command("-", input: rows.join("\n")) == CommandResult { stdout: example_report }
  })
}

test "--now and --quiet-after say when a parcel is quiet" with scenarios {
  with_tool(() => {
    expect run_command("one.csv").stdout
      .ends_with("None. A parcel is listed after 1d 0h with no scan.\n")
    expect run_command("one.csv --now 2027-01-04T10:30:00Z --quiet-after 2h").stdout
      .contains("a: 0h 30m overdue, quiet\n  Look        at York\n")
    expect run_command("one.csv --now 2027-01-04T07:59:59Z") == CommandResult {
      exit_code: 2,
      stderr: "parcels: --now is before the latest scan, at 2027-01-04T08:00:00.000Z\n",
    }
  })
}

test "the search list names the other loads that a parcel may have left on" with scenarios {
  input = """
    parcel,time,place,event
    a,2027-01-04T08:00:00Z,Leeds,departed
    a,2027-01-04T10:00:00Z,York,arrived
    b,2027-01-04T08:00:00Z,Leeds,departed
    b,2027-01-04T10:00:00Z,York,arrived
    c,2027-01-04T08:10:00Z,Leeds,departed
    c,2027-01-04T11:00:00Z,Hull,arrived
    d,2027-01-04T08:10:00Z,Leeds,departed
    d,2027-01-04T11:00:00Z,Hull,arrived
    e,2027-01-04T08:05:00Z,Leeds,departed
    """
  lead = """
    e: 1h 0m overdue, not scanned off its load
      Look        at York, on the vehicle, or on the dock at Leeds
      Last scan   departed Leeds, 2027-01-04 08:05
      Last load   INFERRED L1 Leeds -> York, which arrived 2027-01-04 10:00 (other loads fit too)
      Companions  0 of 2 scanned farther along
      Or          it left on L2 to Hull
    """
  with_tool(() => {
    output = run_command("- --quiet-after 2h", input: input).stdout
    expect output.contains(lead) and output.contains("never scanned off (other loads fit too)")
  })
}

test "a file with no scans has an empty report" with scenarios {
  with_tool(() => {
    expect run_command("-", input: "parcel,time,place,event\n")
      == CommandResult { stdout: "0 parcels, 0 scans, 0 shared loads. Times are in UTC.\n" }
  })
}

test "--only prints one part of the report" with scenarios {
  [summary, ..] = example_report.lines() else panic("the report has a first line")
  with_tool(() => {
    parts = ["loads", "journeys", "search"].map(part => {
      Text(run_command("example.csv --only {part}").stdout.trim_prefix("{summary}\n"))
    })

    expect "{summary}\n{parts.join("")}" == example_report
  })
}

test "--parcel prints one parcel, but still uses its companions" with scenarios {
  with_tool(() => {
    output = run_command("example.csv --parcel P4").stdout
    expect output.contains("P4: 1d 15h overdue, left behind") and output.contains("\nL1 ")
    expect not output.contains("P5") and not output.contains("L2")
    expect run_command("example.csv --parcel P4 --parcel P9")
      == CommandResult { exit_code: 2, stderr: "parcels: there are no scans of parcel P9\n" }
  })
}

test "a damaged file gets a report or a message" (position: u16, new_byte: u8?) with scenarios {
  var input = copy example.bytes
  index = Int(position) % input.size
  if new_byte is some(byte) { input[index] = byte } else { input.truncate(index) }
  with_tool(() => {
    write_file("damaged.csv", input)
    outcome = run_command("damaged.csv")
    if outcome.exit_code == 0 {
      expect outcome.stderr.is_empty() and outcome.stdout.contains("Times are in UTC.")
    } else {
      expect outcome.exit_code == 1 and outcome.stdout.is_empty()
      expect outcome.stderr.starts_with("parcels: ")
    }
  })
}

test "the calendar's two ends and the widest options don't overflow" with scenarios {
  input = """
    parcel,time,place,event
    a,0000-01-01T00:00:00Z,Leeds,departed
    b,0000-01-01T00:00:00Z,Leeds,departed
    c,0000-01-01T00:00:00Z,Leeds,departed
    a,9999-12-31T23:59:59Z,York,arrived
    b,9999-12-31T23:59:59Z,York,arrived
    """
  window = each("0s", "30000y")
  with_tool(() => {
    expect run_command("- --window {window}", input: input).stdout
      .contains("c: 0h 0m overdue, not scanned off its load")
    expect run_command("- --window {window} --quiet-after 30000y", input: input).stdout
      .contains("None. A parcel is listed after")
  })
}

// The rows of a parcel that rides from Leeds to Derby, and then has these scans.
fn via_derby(id: Str, later: [Str]) -> Text {
  ride = ["2027-01-04T08:00:00Z,Leeds,departed", "2027-01-04T10:30:00Z,Derby,arrived"]
  rows_of(id, ride) + rows_of(id, later)
}

fn rows_of(id: Str, scans: [Str]) -> Text { scans.map(scan => "{id},{scan}\n").join("") }

// The search list for these rows, along with A and B, which are delivered the day after that ride.
fn search_beside_a_and_b(rows: Str) -> CommandResult {
  van = ["2027-01-05T08:00:00Z,Derby,departed", "2027-01-05T11:00:00Z,Derby,delivered"]
  input = "parcel,time,place,event\n{via_derby("A", van)}{via_derby("B", van)}{rows}"
  run_command("- --only search --now 2027-01-09T12:00:00Z", input: input)
}

fn search_report(counts: Str, leads: Str, now: Str = "2027-01-09 12:00") -> CommandResult {
  heading = "SEARCH LIST as of {now}, most overdue first"
  CommandResult { stdout: "{counts}. Times are in UTC.\n\n{heading}\n{leads}\n" }
}

fn p_back_at_derby(last_event: Str, last_load: Str = "L1") -> Text {
  """
    P: 19h 0m overdue, quiet
      Look        at Derby
      Last scan   {last_event} Derby, 2027-01-07 17:00
      Last load   {last_load} Leeds -> Derby, which arrived 2027-01-04 10:30
      Companions  2 of 2 scanned farther along
                  2 delivered at Derby, from 2027-01-05 11:00
    """
}

test "a parcel that came back from failed deliveries is quiet" with scenarios {
  rows = via_derby("P", [
    "2027-01-05T08:00:00Z,Derby,departed",
    "2027-01-05T17:00:00Z,Derby,seen",
    "2027-01-07T08:00:00Z,Derby,departed",
    "2027-01-07T17:00:00Z,Derby,seen",
  ])
  with_tool(() => {
    expect search_beside_a_and_b(rows)
      == search_report("3 parcels, 14 scans, 1 shared load", p_back_at_derby("seen"))
  })
}

test "a parcel that came back from another depot is quiet" with scenarios {
  rows = via_derby("P", [
    "2027-01-05T09:20:00Z,Derby,departed",
    "2027-01-05T11:00:00Z,Stoke,arrived",
    "2027-01-07T14:40:00Z,Stoke,departed",
    "2027-01-07T17:00:00Z,Derby,arrived",
  ])
  with_tool(() => {
    expect search_beside_a_and_b(rows)
      == search_report("3 parcels, 14 scans, 1 shared load", p_back_at_derby("arrived"))
  })
}

test "a parcel that came back after being seen elsewhere, or delivered, is quiet" with scenarios {
  away = each("2027-01-05T11:00:00Z,Stoke,seen", "2027-01-05T09:20:00Z,Derby,delivered")
  rows = via_derby("P", [away, "2027-01-07T17:00:00Z,Derby,seen"])
  with_tool(() => {
    expect search_beside_a_and_b(rows)
      == search_report("3 parcels, 12 scans, 1 shared load", p_back_at_derby("seen"))
  })
}

test "a parcel that went out and came back after an inferred leg is quiet" with scenarios {
  rows = rows_of("P", [
    "2027-01-04T07:55:00Z,Leeds,departed",
    "2027-01-05T08:00:00Z,Derby,departed",
    "2027-01-07T17:00:00Z,Derby,seen",
  ])
  with_tool(() => {
    expect search_beside_a_and_b(rows)
      == search_report("3 parcels, 11 scans, 1 shared load", p_back_at_derby("seen", "INFERRED L1"))
  })
}

test "a parcel that never went out is left behind, and listed above one that came back"
    with scenarios {
  rows = via_derby("P", ["2027-01-05T08:00:00Z,Derby,departed", "2027-01-07T17:00:00Z,Derby,seen"])
    + via_derby("Q", ["2027-01-07T17:00:00Z,Derby,seen"])
    + rows_of("R", ["2027-01-06T12:00:00Z,Derby,seen"])
  leads = """
    Q: 4d 1h overdue, left behind
      Look        at Derby
      Last scan   seen Derby, 2027-01-07 17:00
      Last load   L1 Leeds -> Derby, which arrived 2027-01-04 10:30
      Companions  2 of 3 scanned farther along
                  2 delivered at Derby, from 2027-01-05 11:00

    R: 2d 0h overdue, quiet
      Look        at Derby
      Last scan   seen Derby, 2027-01-06 12:00
      Last load   none found

    P: 19h 0m overdue, quiet
      Look        at Derby
      Last scan   seen Derby, 2027-01-07 17:00
      Last load   L1 Leeds -> Derby, which arrived 2027-01-04 10:30
      Companions  2 of 3 scanned farther along
                  2 delivered at Derby, from 2027-01-05 11:00
    """
  with_tool(() => {
    expect search_beside_a_and_b(rows) == search_report("5 parcels, 16 scans, 1 shared load", leads)
  })
}

test "a parcel that came back in a shared load is judged by that load" with scenarios {
  out = ["2027-01-05T09:20:00Z,Derby,departed", "2027-01-05T11:00:00Z,Stoke,arrived"]
  back = ["2027-01-06T12:00:00Z,Stoke,departed", "2027-01-06T14:00:00Z,Derby,arrived"]
  rows = via_derby("P", out)
    + rows_of("P", back)
    + rows_of("C", back)
    + rows_of("C", ["2027-01-07T11:00:00Z,Derby,delivered"])
  lead = """
    P: 2d 1h overdue, left behind
      Look        at Derby
      Last scan   arrived Derby, 2027-01-06 14:00
      Last load   L2 Stoke -> Derby, which arrived 2027-01-06 14:00
      Companions  1 of 1 scanned farther along
                  1 delivered at Derby, from 2027-01-07 11:00
    """
  with_tool(() => {
    expect search_beside_a_and_b(rows) == search_report("4 parcels, 17 scans, 2 shared loads", lead)
  })
}

// Each of these parcels has the same scans, such as "04T08:00 Derby departed" in January 2027.
fn alike(ids: Str, scans: [Str]) -> Text {
  cells = scans.map(scan => {
    [time, place, event] = scan.words().list() else panic("a scan has three words")
    "2027-01-{time}:00Z,{place},{event}"
  })

  ids.words().map(id => rows_of(id, cells.map(each => each[..]))).join("")
}

fn run_on_the_6th(options: Str, rows: Str) -> CommandResult {
  run_command("- {options} --now 2027-01-06T12:00:00Z", input: "parcel,time,place,event\n{rows}")
}

fn search_on_the_6th(counts: Str, leads: Str) -> CommandResult {
  search_report(counts, leads, now: "2027-01-06 12:00")
}

fn truck_to_stoke(day: Str, left: Str) -> Text {
  alike("A B", [
    "{day}T{left} Derby departed",
    "{day}T10:00 Stoke arrived",
    "{day}T15:00 Stoke delivered",
  ])
}

test "a parcel that may have left on a van is quiet, and its journey ends there" with scenarios {
  rows = truck_to_stoke("05", "08:05")
    + via_derby("P", ["2027-01-05T08:00:00Z,Derby,departed"])
    + via_derby("V", [
      "2027-01-05T08:02:00Z,Derby,departed", "2027-01-05T11:00:00Z,Derby,delivered",
    ])
  lead = """
    P: 4h 0m overdue, quiet
      Look        on the way out of Derby
      Last scan   departed Derby, 2027-01-05 08:00
      Last load   L1 Leeds -> Derby, which arrived 2027-01-04 10:30
      Companions  1 of 1 scanned farther along
                  1 delivered at Derby, from 2027-01-05 11:00
      Or          it left on L2 to Stoke
    """
  journey = """
    4 parcels, 13 scans, 2 shared loads. Times are in UTC.

    JOURNEYS
    P
      2027-01-04 08:00  departed   Leeds
                        rode       L1 Leeds -> Derby
      2027-01-04 10:30  arrived    Derby
      2027-01-05 08:00  departed   Derby
    """
  with_tool(() => {
    expect run_on_the_6th("--only search", rows)
      == search_on_the_6th("4 parcels, 13 scans, 2 shared loads", lead)
    expect run_on_the_6th("--only journeys --parcel P", rows)
      == CommandResult { stdout: "{journey}\n" }
  })
}

test "a van counts up to a whole window away, wherever it delivers" with scenarios {
  rows = truck_to_stoke("04", "08:35")
    + alike("P", ["04T08:30 Derby departed"])
    + alike("Q", ["04T08:31 Derby departed"])
    + alike("V", ["04T08:00 Derby departed", "04T11:00 Belper delivered"])
  leads = """
    Q: 2d 2h overdue, left behind
      Look        at Stoke, on the vehicle, or on the dock at Derby
      Last scan   departed Derby, 2027-01-04 08:31
      Last load   INFERRED L1 Derby -> Stoke, which arrived 2027-01-04 10:00
      Companions  2 of 2 scanned farther along
                  2 delivered at Stoke, from 2027-01-04 15:00

    P: 1d 3h overdue, quiet
      Look        on the way out of Derby
      Last scan   departed Derby, 2027-01-04 08:30
      Last load   none found
      Or          it left on L1 to Stoke
    """
  with_tool(() => {
    expect run_on_the_6th("--only search", rows)
      == search_on_the_6th("5 parcels, 10 scans, 1 shared load", leads)
  })
}

test "a delivery that a load explains doesn't show a van" with scenarios {
  rows = truck_to_stoke("04", "08:05")
    + alike("P", ["04T08:00 Derby departed"])
    + alike("V", ["04T08:02 Derby departed", "04T16:00 Stoke delivered"])
  lead = """
    P: 2d 2h overdue, left behind
      Look        at Stoke, on the vehicle, or on the dock at Derby
      Last scan   departed Derby, 2027-01-04 08:00
      Last load   INFERRED L1 Derby -> Stoke, which arrived 2027-01-04 10:00
      Companions  3 of 3 scanned farther along
                  3 delivered at Stoke, from 2027-01-04 15:00
    """
  with_tool(() => {
    expect run_on_the_6th("--only search", rows)
      == search_on_the_6th("4 parcels, 9 scans, 1 shared load", lead)
  })
}

// These parcels ride from Leeds to Derby on this day, and are delivered there.
fn delivered_via_derby(ids: Str, day: Str) -> Text {
  truck_to_derby(ids, day) + alike(ids, ["{day}T15:00 Derby delivered"])
}

fn truck_to_derby(ids: Str, day: Str) -> Text {
  alike(ids, ["{day}T08:00 Leeds departed", "{day}T10:30 Derby arrived"])
}

test "a parcel that came off one of several loads is quiet" with scenarios {
  rows = delivered_via_derby("A B", "04")
    + delivered_via_derby("C D", "05")
    + alike("P", ["04T07:00 Leeds seen", "05T11:00 Derby seen"])
  lead = """
    P: 1h 0m overdue, quiet
      Look        at Derby
      Last scan   seen Derby, 2027-01-05 11:00
      Last load   INFERRED L1 Leeds -> Derby, which arrived 2027-01-04 10:30 (other loads fit too)
      Companions  2 of 2 scanned farther along
                  2 delivered at Derby, from 2027-01-04 15:00
    """
  with_tool(() => {
    expect run_on_the_6th("--only search", rows)
      == search_on_the_6th("5 parcels, 14 scans, 2 shared loads", lead)
  })
}

test "a parcel that left on one of several loads is not scanned off its load" with scenarios {
  rows = truck_to_stoke("04", "08:05")
    + alike("C D", ["04T08:10 Derby departed", "04T11:00 York arrived", "04T16:00 York delivered"])
    + alike("P", ["04T08:00 Derby departed"])
  lead = """
    P: 2d 2h overdue, not scanned off its load
      Look        at Stoke, on the vehicle, or on the dock at Derby
      Last scan   departed Derby, 2027-01-04 08:00
      Last load   INFERRED L1 Derby -> Stoke, which arrived 2027-01-04 10:00 (other loads fit too)
      Companions  2 of 2 scanned farther along
                  2 delivered at Stoke, from 2027-01-04 15:00
      Or          it left on L2 to York
    """
  with_tool(() => {
    expect run_on_the_6th("--only search", rows)
      == search_on_the_6th("5 parcels, 13 scans, 2 shared loads", lead)
  })
}

test "a last load with rivals says so even after the parcel has moved on" with scenarios {
  rows = delivered_via_derby("A B", "04")
    + delivered_via_derby("C D", "05")
    + alike("P", ["04T07:00 Leeds seen", "05T11:00 Derby departed"])
  with_tool(() => {
    expect run_on_the_6th("--only search", rows).stdout
      .contains("which arrived 2027-01-04 10:30 (other loads fit too)\n")
  })
}

test "guessed companions don't make a parcel left behind" with scenarios {
  rows = truck_to_derby("A B P", "04")
    + delivered_via_derby("C D", "05")
    + alike("X Y Z", ["04T07:00 Leeds seen", "05T15:00 Derby delivered"])
  lead = """
    P: 1d 1h overdue, quiet
      Look        at Derby
      Last scan   arrived Derby, 2027-01-04 10:30
      Last load   L1 Leeds -> Derby, which arrived 2027-01-04 10:30
      Companions  0 of 2 scanned farther along
    """
  with_tool(() => {
    expect run_on_the_6th("--only search --parcel P", rows)
      == search_on_the_6th("8 parcels, 18 scans, 2 shared loads", lead)
  })
}

test "guessed companions don't hide a parcel that's left behind" with scenarios {
  rows = delivered_via_derby("A B", "04")
    + truck_to_derby("C D", "06")
    + truck_to_derby("P", "04")
    + alike("X Y Z", ["04T07:00 Leeds seen", "06T11:00 Derby seen"])
  lead = """
    P: 1d 21h overdue, left behind
      Look        at Derby
      Last scan   arrived Derby, 2027-01-04 10:30
      Last load   L1 Leeds -> Derby, which arrived 2027-01-04 10:30
      Companions  2 of 2 scanned farther along
                  2 delivered at Derby, from 2027-01-04 15:00
    """
  with_tool(() => {
    expect run_on_the_6th("--only search", rows)
      == search_on_the_6th("8 parcels, 18 scans, 2 shared loads", lead)
  })
}

// A and B go on from Derby to Bristol, and C to Stoke. P, Q and R are quiet.
fn three_quiet_parcels() -> Text {
  "parcel,time,place,event\n"
    + truck_to_derby("A B", "04")
    + alike("A B", [
      "04T14:00 Derby departed",
      "04T17:15 Bristol arrived",
      "05T11:00 Bristol delivered",
    ])
    + alike("C", [
      "04T08:05 Leeds departed",
      "04T10:32 Derby arrived",
      "04T16:00 Stoke seen",
      "06T09:00 Stoke delivered",
    ])
    + alike("P", ["04T08:07 Leeds departed", "04T10:36 Derby arrived"])
    + alike("Q", ["04T08:10 Leeds departed"])
    + alike("R", ["05T06:00 Exeter seen"])
}

const three_quiet_counts = "6 parcels, 18 scans, 2 shared loads"

fn sheets_report(counts: Str, groups: Str) -> CommandResult {
  heading = "SEARCH SHEETS as of 2027-01-06 09:00"
  CommandResult { stdout: "{counts}. Times are in UTC.\n\n{heading}\n{groups}\n" }
}

const unsearched_sheets = """
  Look at Derby: 2 parcels
    Q: 1d 22h overdue, left behind; departed Leeds, 2027-01-04 08:10
    P: 1d 15h overdue, left behind; arrived Derby, 2027-01-04 10:36

  Look at Exeter: 1 parcel
    R: 3h 0m overdue, quiet; seen Exeter, 2027-01-05 06:00
  """

test "--only sheets puts each listed parcel on the sheet of its first place" with scenarios {
  with_tool(() => {
    expect run_command("- --only sheets", input: three_quiet_parcels())
      == sheets_report(three_quiet_counts, unsearched_sheets)
    expect run_command("- --only sheets --parcel A", input: three_quiet_parcels())
      == sheets_report(three_quiet_counts, "None.")
  })
}

// Each search is written as "P 06T10:00 Derby missing", and a sweep as "06T10:00 Derby swept".
fn log_of(searches: [Str]) -> Text {
  rows = searches.map(search => {
    if search.ends_with(" swept") { return alike("-", [search]).trim_prefix("-") }
    (id, some(rest)) = search.cut(' ') else panic("a search has four words")
    alike(id, [rest])
  })

  "parcel,time,place,result\n{rows.join("")}"
}

fn run_with_log(options: Str, scans: Str, log: Str) -> CommandResult {
  write_file("log.csv", log)
  run_command("- --searches log.csv {options}", input: scans)
}

const sheets_on_the_6th = "--only sheets --now 2027-01-06T09:00:00Z"

test "a search in vain sends a parcel to its next place, until none is left" with scenarios {
  log = """
    Who;Result;Place;Parcel;Time
    day shift;Missing;DERBY;P;2027-01-06T10:00:00Z
    day shift;Missing;Derby;Q;2027-01-06T10:00:00Z
    day shift;Missing;Bristol;Q;2027-01-06T10:10:00Z
    day shift;Missing;Exeter;R;2027-01-06T10:20:00Z
    day shift;Missing;Leeds;R;2027-01-06T10:20:00Z
    day shift;Found;Hull;Z;2027-01-06T10:20:00Z
    """
  groups = """
    Look at Leeds: 1 parcel
      Q: 1d 22h overdue, left behind; departed Leeds, 2027-01-04 08:10; not at Derby, Bristol

    Look at Bristol: 1 parcel
      P: 1d 15h overdue, left behind; arrived Derby, 2027-01-04 10:36; not at Derby

    Nowhere left to look: 1 parcel
      R: 3h 0m overdue, quiet; seen Exeter, 2027-01-05 06:00; not at Exeter
    """
  with_tool(() => {
    expect run_with_log("--only sheets", three_quiet_parcels(), log)
      == sheets_report(three_quiet_counts, groups)
  })
}

test "a search before the parcel could have been there rules nothing out" with scenarios {
  scans = "parcel,time,place,event\n"
    + truck_to_derby("A B C", "04")
    + alike("A B C", [
      "04T14:00 Derby departed",
      "04T17:15 Bristol arrived",
      "05T11:00 Bristol delivered",
    ])
    + alike("D E", [
      "04T08:02 Leeds departed",
      "04T10:31 Derby arrived",
      "05T11:00 Matlock delivered",
    ])
    + alike("P R", ["04T08:07 Leeds departed", "04T10:36 Derby arrived"])
    + alike("Q S", ["04T08:10 Leeds departed"])
  log = log_of([
    "Q 04T10:29 Derby missing",
    "S 04T10:30 Derby missing",
    "P 04T10:36 Derby missing",
    "R 04T10:37 Derby missing",
    "R 04T17:14 Bristol missing",
  ])
  groups = """
    Look at Derby: 2 parcels
      Q: 1d 22h overdue, left behind; departed Leeds, 2027-01-04 08:10
      P: 22h 0m overdue, left behind; arrived Derby, 2027-01-04 10:36

    Look at Leeds: 1 parcel
      S: 1d 22h overdue, left behind; departed Leeds, 2027-01-04 08:10; not at Derby

    Look at Bristol: 1 parcel
      R: 22h 0m overdue, left behind; arrived Derby, 2027-01-04 10:36; not at Derby
    """
  with_tool(() => {
    expect run_with_log(sheets_on_the_6th, scans, log)
      == sheets_report("9 parcels, 27 scans, 2 shared loads", groups)
  })
}

test "a place that two loads lead to is ruled out only once both have arrived" with scenarios {
  scans = "parcel,time,place,event\n"
    + alike("A B", [
      "04T01:00 Leeds departed",
      "04T03:20 Derby arrived",
      "04T08:20 York seen",
      "04T13:20 York delivered",
    ])
    + alike("C D", ["04T07:50 Derby departed", "04T10:00 Stoke arrived"])
    + alike("E F", ["04T08:10 Derby departed", "04T11:40 Stoke arrived"])
    + alike("C D E F", ["04T15:00 Stoke delivered"])
    + alike("P Q", ["04T01:02 Leeds departed", "04T03:24 Derby arrived", "04T08:00 Derby departed"])
    + alike("V", ["04T08:02 Derby departed", "04T09:20 Derby delivered"])
  log = log_of([
    "P 04T10:20 Derby missing",
    "P 04T10:50 Stoke missing",
    "Q 04T10:20 Derby missing",
    "Q 04T11:40 Stoke missing",
  ])
  groups = """
    Look at Stoke: 1 parcel
      P: 1d 1h overdue, quiet; departed Derby, 2027-01-04 08:00; not at Derby

    Nowhere left to look: 1 parcel
      Q: 1d 1h overdue, quiet; departed Derby, 2027-01-04 08:00; not at Derby, Stoke
    """
  with_tool(() => {
    expect run_with_log(sheets_on_the_6th, scans, log)
      == sheets_report("9 parcels, 28 scans, 3 shared loads", groups)
  })
}

test "with a log, the sheets end the full report, and --parcel narrows them" with scenarios {
  log = log_of(["P 06T10:00 Derby missing", "P 06T10:00 Bristol missing", "Q 06T10:00 Leeds found"])
  sheet = """
    SEARCH SHEETS as of 2027-01-06 09:00
    Look at Stoke: 1 parcel
      P: 1d 15h overdue, left behind; arrived Derby, 2027-01-04 10:36; not at Derby, Bristol
    """
  with_tool(() => {
    scans = three_quiet_parcels()
    expect run_with_log("--parcel P", scans, log)
      == CommandResult { stdout: "{run_command("- --parcel P", input: scans).stdout}\n{sheet}\n" }
    expect run_with_log("--parcel A --only sheets", scans, log_of(["A 06T10:00 Derby found"]))
      == sheets_report(three_quiet_counts, "None.")
    for part in ["loads", "journeys", "search"] {
      expect run_with_log("--only {part}", scans, log)
        == run_command("- --only {part}", input: scans)
    }
  })
}

test "a log may be just a header, and may come from standard input" with scenarios {
  with_tool(() => {
    write_file("scans.csv", three_quiet_parcels())
    expect run_command("scans.csv --only sheets --searches -", input: log_of([]))
      == sheets_report(three_quiet_counts, unsearched_sheets)
    expect run_with_log("--only sheets", "parcel,time,place,event\n", log_of([]))
      == CommandResult { stdout: "0 parcels, 0 scans, 0 shared loads. Times are in UTC.\n" }
  })
}

test "a bad log exits with 1 and no report, whichever part was asked for" with scenarios {
  log = log_of(["P 04T11:40 Derby missing", "P 04T13:20 Derby maybe"])
  options = each("", "--only sheets", "--only loads")
  scans = each(one_scan, "parcel,time,place,event\n")
  with_tool(() => {
    expect run_with_log(options, scans, log) == CommandResult {
      exit_code: 1,
      stderr: "parcels: search log: line 3: expected missing, found or swept, but got \"maybe\"\n",
    }
  })
}

test "a sweep that names a parcel is a bad row, and so is any other that doesn't" with scenarios {
  start = "{log_of([])},2027-01-06T14:00:00Z,Derby,swept\n"
  named = "{start}P5,2027-01-06T15:00:00Z,Leeds,swept\n"
  blank = "{start}P4,2027-01-06T14:00:00Z,Derby,found\n,2027-01-06T15:00:00Z,Leeds,missing\n"
  with_tool(() => {
    expect run_with_log("--only loads", example, named) == CommandResult {
      exit_code: 1,
      stderr: "parcels: search log: line 3: a swept row can't name a parcel\n",
    }

    expect run_with_log("--only sheets", example, blank) == CommandResult {
      exit_code: 1,
      stderr: "parcels: search log: line 4: the parcel is blank\n",
    }
  })
}

test "a log that can't be read, or standard input twice, exits with 2" with scenarios {
  with_tool(() => {
    expect run_command("one.csv --searches x") == CommandResult {
      exit_code: 2,
      stderr: "parcels: search log: \"x\": no such file or folder\n",
    }

    expect run_command("- --searches -", input: one_scan) == CommandResult {
      exit_code: 2,
      stderr: "parcels: the scans and the search log can't both be standard input\n",
    }
  })
}

test "a parcel is found by its latest find, unless it was scanned or missed since" with scenarios {
  scans = "parcel,time,place,event\n"
    + alike("P", ["04T10:00 Derby seen"])
    + alike("Q", ["04T10:10 Derby seen", "04T16:40 Derby seen"])
    + alike("R", ["04T10:20 Derby seen"])
    + alike("S", ["04T10:30 Derby seen"])
    + alike("T", ["04T10:40 Derby seen", "04T15:00 Derby delivered"])
  log = log_of([
    "P 04T11:40 derby found",
    "P 05T09:20 Annex found",
    "P 05T11:00 Derby missing",
    "Q 04T11:40 Derby found",
    "R 04T11:40 Derby found",
    "R 04T13:20 Annex found",
    "R 04T13:20 annex missing",
    "S 04T11:40 Derby missing",
    "S 05T12:40 derby found",
    "T 05T12:40 Derby found",
  ])
  groups = """
    Look at Derby: 2 parcels
      R: 22h 40m overdue, quiet; seen Derby, 2027-01-04 10:20
      Q: 16h 20m overdue, quiet; seen Derby, 2027-01-04 16:40

    Found: 2 parcels
      P: at Annex, 2027-01-05 09:20
      S: at Derby, 2027-01-05 12:40
    """
  with_tool(() => {
    expect run_with_log(sheets_on_the_6th, scans, log)
      == sheets_report("5 parcels, 7 scans, 0 shared loads", groups)
  })
}

test "places come before Nowhere left to look, and Found is last" with scenarios {
  log = log_of([
    "Q 06T10:00 EXETER found",
    "P 06T10:00 Derby missing",
    "P 06T10:00 Bristol missing",
    "P 06T10:00 Stoke missing",
  ])
  groups = """
    Look at Exeter: 1 parcel
      R: 3h 0m overdue, quiet; seen Exeter, 2027-01-05 06:00

    Nowhere left to look: 1 parcel
      P: 1d 15h overdue, left behind; arrived Derby, 2027-01-04 10:36; not at Derby, Bristol, Stoke

    Found: 1 parcel
      Q: at Exeter, 2027-01-06 10:00
    """
  with_tool(() => {
    expect run_with_log("--only sheets", three_quiet_parcels(), log)
      == sheets_report(three_quiet_counts, groups)
    expect run_with_log("--only sheets --parcel Q", three_quiet_parcels(), log).stdout
      .ends_with("  Q: at Exeter, 2027-01-06 10:00\n")
  })
}

fn example_sheets(groups: Str, counts: Str = "6 parcels, 17 scans") -> CommandResult {
  heading = "SEARCH SHEETS as of 2027-01-06 09:15"
  CommandResult { stdout: "{counts}, 2 shared loads. Times are in UTC.\n\n{heading}\n{groups}\n" }
}

test "a sweep sends each parcel on to its next place, and doesn't move the present" with scenarios {
  log = log_of(["06T14:00 Derby swept"])
  bristol = """
    Look at Bristol: 1 parcel
      P4: 1d 15h overdue, left behind; arrived Derby, 2027-01-04 10:36; not at Derby
    """
  groups = """
    Look at Leeds: 1 parcel
      P5: 1d 22h overdue, left behind; departed Leeds, 2027-01-04 08:10; not at Derby

    {bristol}

    Look at Exeter: 1 parcel
      P6: 3h 15m overdue, quiet; seen Exeter, 2027-01-05 06:00
    """
  with_tool(() => {
    expect run_with_log("--only sheets", example, log) == example_sheets(groups)
    without = run_command("example.csv --parcel P4").stdout
    expect run_with_log("--parcel P4", example, log)
      == CommandResult { stdout: "{without}\nSEARCH SHEETS as of 2027-01-06 09:15\n{bristol}\n" }
  })
}

test "a found parcel stays found, whenever its place is swept" with scenarios {
  log = log_of([
    "P4 06T10:00 Derby found",
    "06T10:00 Derby swept",
    "07T10:00 Derby swept",
    "P6 06T11:00 Exeter found",
    "P6 06T11:00 annex found",
    "06T12:00 Annex swept",
  ])
  groups = """
    Look at Leeds: 1 parcel
      P5: 1d 22h overdue, left behind; departed Leeds, 2027-01-04 08:10; not at Derby

    Found: 2 parcels
      P4: at Derby, 2027-01-06 10:00
      P6: at annex, 2027-01-06 11:00
    """
  with_tool(() => {
    expect run_with_log("--only sheets", example, log) == example_sheets(groups)
  })
}

test "a sweep shows only on the lines of parcels that have its place" with scenarios {
  log = """
    Result,place,time,parcel
    swept,Exeter,2027-01-05T06:00:00Z,
    SWEPT,bristol,2027-01-05T10:00:00+01:00,{" "}
    Swept,York,2027-01-05T09:00:00Z,
    """
  groups = """
    Look at Derby: 2 parcels
      P5: 1d 22h overdue, left behind; departed Leeds, 2027-01-04 08:10; not at Bristol
      P4: 1d 15h overdue, left behind; arrived Derby, 2027-01-04 10:36; not at Bristol

    Look at Exeter: 1 parcel
      P6: 3h 15m overdue, quiet; seen Exeter, 2027-01-05 06:00
    """
  with_tool(() => {
    expect run_with_log("--only sheets", example, log) == example_sheets(groups)
  })
}

test "sweeps and missing rows add up, in any order" with scenarios {
  log = log_of([
    "06T08:00 Bristol swept",
    "P5 06T08:30 Derby missing",
    "05T07:00 Leeds swept",
    "05T06:01 Exeter swept",
    "03T12:00 Exeter swept",
  ])
  groups = """
    Look at Derby: 1 parcel
      P4: 1d 15h overdue, left behind; arrived Derby, 2027-01-04 10:36; not at Bristol

    Nowhere left to look: 2 parcels
      P5: 1d 22h overdue, left behind; departed Leeds, 2027-01-04 08:10; not at Derby, Leeds, Bristol
      P6: 3h 15m overdue, quiet; seen Exeter, 2027-01-05 06:00; not at Exeter
    """
  with_tool(() => {
    expect run_with_log("--only sheets", example, log) == example_sheets(groups)
  })
}

test "a sweep doesn't count for a parcel that has been scanned since" with scenarios {
  scans = example + alike("P7 P8", ["04T09:00 Exeter seen"]) + alike("P8", ["05T08:00 Exeter seen"])
  groups = """
    Look at Derby: 2 parcels
      P5: 1d 22h overdue, left behind; departed Leeds, 2027-01-04 08:10
      P4: 1d 15h overdue, left behind; arrived Derby, 2027-01-04 10:36

    Look at Exeter: 2 parcels
      P6: 3h 15m overdue, quiet; seen Exeter, 2027-01-05 06:00
      P8: 1h 15m overdue, quiet; seen Exeter, 2027-01-05 08:00

    Nowhere left to look: 1 parcel
      P7: 1d 0h overdue, quiet; seen Exeter, 2027-01-04 09:00; not at Exeter
    """
  with_tool(() => {
    expect run_with_log("--only sheets", scans, log_of(["04T20:00 Exeter swept"]))
      == example_sheets(groups, counts: "8 parcels, 20 scans")
  })
}

// P5 left Leeds at 08:10. Its truck reached Derby at 10:30, and its companions Bristol at 17:15.
test "a sweep before the parcel could have been there rules nothing out" with scenarios {
  early = log_of(["04T10:29 Derby swept", "04T17:14 Bristol swept"])
  in_time = log_of(["04T10:30 Derby swept", "04T17:15 Bristol swept"])
  lead = "P5: 1d 22h overdue, left behind; departed Leeds, 2027-01-04 08:10"
  with_tool(() => {
    expect run_with_log("--only sheets --parcel P5", example, early)
      == example_sheets("Look at Derby: 1 parcel\n  {lead}")
    expect run_with_log("--only sheets --parcel P5", example, in_time)
      == example_sheets("Look at Leeds: 1 parcel\n  {lead}; not at Derby, Bristol")
  })
}

test "no name from the log can break a line, in the sheets or in a message" with scenarios {
  breaker = each("\n", "\r", "\u{1b}", "\u{85}", "\u{2028}", "\u{2029}")
  name = "\"Back{breaker}room\""
  start = "{log_of([])}R,2027-01-06T10:00:00Z"
  with_tool(() => {
    expect run_with_log("--only sheets --parcel R", three_quiet_parcels(), "{start},{name},found")
      == sheets_report(
        three_quiet_counts,
        "Found: 1 parcel\n  R: at Back\u{fffd}room, 2027-01-06 10:00",
      )
    refused = run_with_log("", one_scan, "{start},York,{name}")
    expect refused.exit_code == 1 and not refused.stderr.trim_end().contains(breaker)
  })
}

test "a damaged log gets a message, or changes only the sheets" (position: u16, new_byte: u8?)
    with scenarios {
  var log = log_of(["P4 06T10:00 Derby missing", "P5 06T10:00 Leeds found"]).into_bytes()
  index = Int(position) % log.size
  if new_byte is some(byte) { log[index] = byte } else { log.truncate(index) }
  with_tool(() => {
    write_file("log.csv", log)
    outcome = run_command("example.csv --searches log.csv")
    if outcome.exit_code == 0 {
      expect outcome.stdout.starts_with("{example_report}\nSEARCH SHEETS as of 2027-01-06 09:15\n")
    } else {
      expect outcome.exit_code == 1 and outcome.stdout.is_empty()
      expect outcome.stderr.starts_with("parcels: search log: line ")
    }
  })
}

const readme: Str = embed "../README.md"
const example_log: Str = embed "../examples/searches.csv"
const example_sweep: Str = embed "../examples/sweep.csv"

fn indented(text: Str) -> Text {
  text.lines().map(line => if line.is_empty() { "" } else { "    {line}" }).join("\n")
}

test "the README's round shows what's really printed" with scenarios {
  (options, log) =
    each(("", example_log), ("--searches -", example_log), ("--searches -", example_sweep))
  with_tool(() => {
    output = run_command("example.csv --only sheets {options}", input: log).stdout
    (_, some(section)) = output.cut_text("\n\n") else panic("the sheets follow the counts")
    expect readme.contains(indented(section)) and readme.contains(indented(log))
  })
}

test "scans with semicolons are read, though an address has more commas" with scenarios {
  input = """
    parcel;time;place;event;to (name, street, town, county, postcode, country)
    a;2027-01-04T08:00:00Z;York;seen;J Smith, 1 High St, York, Yorks, YO1 1AA, UK
    """
  with_tool(() => {
    expect run_command("-", input: input) == run_command("one.csv")
  })
}

test "a log with commas is read, though a note has lines with semicolons" with scenarios {
  log = """
    parcel,time,place,result,notes
    P4,2027-01-06T10:00:00Z,Derby,found,"cage 1; no
    cage 2; no
    cage 3; yes"
    """
  with_tool(() => {
    expect run_with_log("--only sheets --parcel P4", example, log)
      == example_sheets("Found: 1 parcel\n  P4: at Derby, 2027-01-06 10:00")
  })
}

const only_once = CommandResult {
  exit_code: 2,
  stderr: "parcels: --searches may be given only once\n",
}

test "a second --searches is refused" with scenarios {
  with_tool(() => {
    write_file("derby.csv", log_of(["P4 06T10:05 Derby found"]))
    write_file("exeter.csv", log_of(["06T11:30 Exeter swept"]))
    expect run_command("example.csv --only sheets --searches derby.csv --searches exeter.csv")
      == only_once
  })
}

table LogOption | words: Str {
  apart         | "--searches log.csv"
  joined        | "--searches=log.csv"
  piped         | "--searches -"
  unreadable    | "--searches x"
}

test "no log is ever dropped, wherever it's named and however" (given: List<LogOption>, seed: u16)
    with scenarios {
  var words = given.map(option => option.words), rng = random.new(seed)
  words.extend(["example.csv", "--only sheets", "--parcel P4", "--window 1m --window 30m"])
  rng.shuffle(edit words)
  log = log_of(["P4 06T10:05 Derby found"])
  with_tool(() => {
    write_file("log.csv", log)
    outcome = run_command(words.join(" "), input: log)
    if given.size > 1 {
      expect outcome == only_once
    } else if given is [:apart | :joined | :piped] {
      expect outcome == example_sheets("Found: 1 parcel\n  P4: at Derby, 2027-01-06 10:05")
    }
  })
}

test "a file's name isn't taken for a second --searches" with scenarios {
  with_tool(() => {
    write_file("--searches", one_scan)
    expect run_command("--searches - -- --searches", input: log_of([]))
      == run_command("one.csv --searches -", input: log_of([]))
  })
}
