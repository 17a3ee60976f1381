// Which sheet each listed parcel is on, given the searches and sweeps in the log.
import server/scenarios { run_command, write_file }
import ../main { with_tool }
import ./helpers {
  example, example_counts, example_heading, log_of, one_scan, printed, printed_part, rows_of,
  run_on, scans_of, to_derby,
}

const on_the_6th = "--now 2027-01-06T09:00:00Z"
const sheets_of_the_6th = "SEARCH SHEETS as of 2027-01-06 09:00"

const on_to_bristol =
  "04T14:00 Derby departed, 04T17:15 Bristol arrived, 05T11:00 Bristol delivered"

// A and B go on from Derby to Bristol, and C to Stoke. P, Q and R are quiet.
const three_quiet = scans_of("""
  A B: {to_derby("04")}, {on_to_bristol}
  C: 04T08:05 Leeds departed, 04T10:32 Derby arrived, 04T16:00 Stoke seen, 06T09:00 Stoke delivered
  P: 04T08:07 Leeds departed, 04T10:36 Derby arrived
  Q: 04T08:10 Leeds departed
  R: 05T06:00 Exeter seen
  """)

const three_quiet_counts = "6 parcels, 18 scans, 2 shared loads"

const unsearched_sheets = """
  Look at Derby: 2 parcels
    Q: 1d 22h overdue, left behind; departed Leeds, 2027-01-04 08:10
    P: 1d 15h overdue, left behind; arrived Derby, 2027-01-04 10:36

  Look at Exeter: 1 parcel
    R: 3h 0m overdue, quiet; seen Exeter, 2027-01-05 06:00
  """

// Printing the sheets

test "--only sheets puts each listed parcel on the sheet of its first place" with scenarios {
  with_tool(() => {
    expect run_on(three_quiet, "--only sheets")
      == printed_part(three_quiet_counts, sheets_of_the_6th, unsearched_sheets)
    expect run_on(three_quiet, "--only sheets --parcel A")
      == printed_part(three_quiet_counts, sheets_of_the_6th, "None.")
  })
}

test "a log may be just a header, and may come from standard input" with scenarios {
  with_tool(() => {
    write_file("scans.csv", three_quiet)
    expect run_command("scans.csv --only sheets --searches -", input: log_of(""))
      == printed_part(three_quiet_counts, sheets_of_the_6th, unsearched_sheets)
    expect run_on(scans_of(""), "--only sheets", log_of(""))
      == printed("0 parcels, 0 scans, 0 shared loads. Times are in UTC.")
  })
}

test "with a log, the sheets end the full report, and --parcel narrows them" with scenarios {
  log = log_of("P: 06T10:00 Derby missing, 06T10:00 Bristol missing\nQ: 06T10:00 Leeds found")
  sheet = """
    SEARCH SHEETS as of 2027-01-06 09:00
    Look at Stoke: 1 parcel
      P: 1d 15h overdue, left behind; arrived Derby, 2027-01-04 10:36; not at Derby, Bristol
    """
  with_tool(() => {
    expect run_on(three_quiet, "--parcel P", log)
      == printed("{run_on(three_quiet, "--parcel P").stdout}\n{sheet}")
    expect run_on(three_quiet, "--parcel A --only sheets", log_of("A: 06T10:00 Derby found"))
      == printed_part(three_quiet_counts, sheets_of_the_6th, "None.")
    for part in ["loads", "journeys", "search"] {
      expect run_on(three_quiet, "--only {part}", log) == run_on(three_quiet, "--only {part}")
    }
  })
}

test "places come before Nowhere left to look, and Found is last" with scenarios {
  log = log_of("""
    Q: 06T10:00 EXETER found
    P: 06T10:00 Derby missing, 06T10:00 Bristol missing, 06T10:00 Stoke missing
    """)
  groups = """
    Look at Exeter: 1 parcel
      R: 3h 0m overdue, quiet; seen Exeter, 2027-01-05 06:00

    Nowhere left to look: 1 parcel
      P: 1d 15h overdue, left behind; arrived Derby, 2027-01-04 10:36; not at Derby, Bristol, Stoke

    Found: 1 parcel
      Q: at Exeter, 2027-01-06 10:00
    """
  with_tool(() => {
    expect run_on(three_quiet, "--only sheets", log)
      == printed_part(three_quiet_counts, sheets_of_the_6th, groups)
    expect run_on(three_quiet, "--only sheets --parcel Q", log).stdout
      .ends_with("  Q: at Exeter, 2027-01-06 10:00\n")
  })
}

test "no name from the log can break a line, in the sheets or in a message" with scenarios {
  breaker = each("\n", "\r", "\u{1b}", "\u{85}", "\u{2028}", "\u{2029}")
  name = "\"Back{breaker}room\""
  start = "{log_of("")}R,2027-01-06T10:00:00Z"
  found = "Found: 1 parcel\n  R: at Back\u{fffd}room, 2027-01-06 10:00"
  with_tool(() => {
    expect run_on(three_quiet, "--only sheets --parcel R", "{start},{name},found")
      == printed_part(three_quiet_counts, sheets_of_the_6th, found)
    refused = run_on(one_scan, log: "{start},York,{name}")
    expect refused.exit_code == 1 and not refused.stderr.trim_end().contains(breaker)
  })
}

// Searches for one parcel

test "a search in vain sends a parcel to its next place, until none is left" with scenarios {
  log = """
    Who;Result;Place;Parcel;Time
    day shift;Missing;DERBY;P;2027-01-06T10:00:00Z
    day shift;Missing;Derby;Q;2027-01-06T10:00:00Z
    day shift;Missing;Bristol;Q;2027-01-06T10:10:00Z
    day shift;Missing;Exeter;R;2027-01-06T10:20:00Z
    day shift;Missing;Leeds;R;2027-01-06T10:20:00Z
    day shift;Found;Hull;Z;2027-01-06T10:20:00Z
    """
  groups = """
    Look at Leeds: 1 parcel
      Q: 1d 22h overdue, left behind; departed Leeds, 2027-01-04 08:10; not at Derby, Bristol

    Look at Bristol: 1 parcel
      P: 1d 15h overdue, left behind; arrived Derby, 2027-01-04 10:36; not at Derby

    Nowhere left to look: 1 parcel
      R: 3h 0m overdue, quiet; seen Exeter, 2027-01-05 06:00; not at Exeter
    """
  with_tool(() => {
    expect run_on(three_quiet, "--only sheets", log)
      == printed_part(three_quiet_counts, sheets_of_the_6th, groups)
  })
}

test "a search before the parcel could have been there rules nothing out" with scenarios {
  scans = scans_of("""
    A B C: {to_derby("04")}, {on_to_bristol}
    D E: 04T08:02 Leeds departed, 04T10:31 Derby arrived, 05T11:00 Matlock delivered
    P R: 04T08:07 Leeds departed, 04T10:36 Derby arrived
    Q S: 04T08:10 Leeds departed
    """)
  log = log_of("""
    Q: 04T10:29 Derby missing
    S: 04T10:30 Derby missing
    P: 04T10:36 Derby missing
    R: 04T10:37 Derby missing, 04T17:14 Bristol missing
    """)
  groups = """
    Look at Derby: 2 parcels
      Q: 1d 22h overdue, left behind; departed Leeds, 2027-01-04 08:10
      P: 22h 0m overdue, left behind; arrived Derby, 2027-01-04 10:36

    Look at Leeds: 1 parcel
      S: 1d 22h overdue, left behind; departed Leeds, 2027-01-04 08:10; not at Derby

    Look at Bristol: 1 parcel
      R: 22h 0m overdue, left behind; arrived Derby, 2027-01-04 10:36; not at Derby
    """
  with_tool(() => {
    expect run_on(scans, "--only sheets {on_the_6th}", log)
      == printed_part("9 parcels, 27 scans, 2 shared loads", sheets_of_the_6th, groups)
  })
}

test "a place that two loads lead to is ruled out only once both have arrived" with scenarios {
  scans = scans_of("""
    A B: 04T01:00 Leeds departed, 04T03:20 Derby arrived, 04T08:20 York seen, 04T13:20 York delivered
    C D: 04T07:50 Derby departed, 04T10:00 Stoke arrived, 04T15:00 Stoke delivered
    E F: 04T08:10 Derby departed, 04T11:40 Stoke arrived, 04T15:00 Stoke delivered
    P Q: 04T01:02 Leeds departed, 04T03:24 Derby arrived, 04T08:00 Derby departed
    V: 04T08:02 Derby departed, 04T09:20 Derby delivered
    """)
  log = log_of("""
    P: 04T10:20 Derby missing, 04T10:50 Stoke missing
    Q: 04T10:20 Derby missing, 04T11:40 Stoke missing
    """)
  groups = """
    Look at Stoke: 1 parcel
      P: 1d 1h overdue, quiet; departed Derby, 2027-01-04 08:00; not at Derby

    Nowhere left to look: 1 parcel
      Q: 1d 1h overdue, quiet; departed Derby, 2027-01-04 08:00; not at Derby, Stoke
    """
  with_tool(() => {
    expect run_on(scans, "--only sheets {on_the_6th}", log)
      == printed_part("9 parcels, 28 scans, 3 shared loads", sheets_of_the_6th, groups)
  })
}

test "a parcel is found by its latest find, unless it was scanned or missed since" with scenarios {
  scans = scans_of("""
    P: 04T10:00 Derby seen
    Q: 04T10:10 Derby seen, 04T16:40 Derby seen
    R: 04T10:20 Derby seen
    S: 04T10:30 Derby seen
    T: 04T10:40 Derby seen, 04T15:00 Derby delivered
    """)
  log = log_of("""
    P: 04T11:40 derby found, 05T09:20 Annex found, 05T11:00 Derby missing
    Q: 04T11:40 Derby found
    R: 04T11:40 Derby found, 04T13:20 Annex found, 04T13:20 annex missing
    S: 04T11:40 Derby missing, 05T12:40 derby found
    T: 05T12:40 Derby found
    """)
  groups = """
    Look at Derby: 2 parcels
      R: 22h 40m overdue, quiet; seen Derby, 2027-01-04 10:20
      Q: 16h 20m overdue, quiet; seen Derby, 2027-01-04 16:40

    Found: 2 parcels
      P: at Annex, 2027-01-05 09:20
      S: at Derby, 2027-01-05 12:40
    """
  with_tool(() => {
    expect run_on(scans, "--only sheets {on_the_6th}", log)
      == printed_part("5 parcels, 7 scans, 0 shared loads", sheets_of_the_6th, groups)
  })
}

// Sweeps

test "a sweep sends each parcel on to its next place, and doesn't move the present" with scenarios {
  log = log_of("06T14:00 Derby swept")
  bristol = """
    Look at Bristol: 1 parcel
      P4: 1d 15h overdue, left behind; arrived Derby, 2027-01-04 10:36; not at Derby
    """
  groups = """
    Look at Leeds: 1 parcel
      P5: 1d 22h overdue, left behind; departed Leeds, 2027-01-04 08:10; not at Derby

    {bristol}

    Look at Exeter: 1 parcel
      P6: 3h 15m overdue, quiet; seen Exeter, 2027-01-05 06:00
    """
  with_tool(() => {
    expect run_on(example, "--only sheets", log)
      == printed_part(example_counts, example_heading, groups)
    without = run_on(example, "--parcel P4").stdout
    expect run_on(example, "--parcel P4", log) == printed("{without}\n{example_heading}\n{bristol}")
  })
}

test "a found parcel stays found, whenever its place is swept" with scenarios {
  log = log_of("""
    P4: 06T10:00 Derby found
    06T10:00 Derby swept, 07T10:00 Derby swept
    P6: 06T11:00 Exeter found, 06T11:00 annex found
    06T12:00 Annex swept
    """)
  groups = """
    Look at Leeds: 1 parcel
      P5: 1d 22h overdue, left behind; departed Leeds, 2027-01-04 08:10; not at Derby

    Found: 2 parcels
      P4: at Derby, 2027-01-06 10:00
      P6: at annex, 2027-01-06 11:00
    """
  with_tool(() => {
    expect run_on(example, "--only sheets", log)
      == printed_part(example_counts, example_heading, groups)
  })
}

test "a sweep shows only on the lines of parcels that have its place" with scenarios {
  log = """
    Result,place,time,parcel
    swept,Exeter,2027-01-05T06:00:00Z,
    SWEPT,bristol,2027-01-05T10:00:00+01:00,{" "}
    Swept,York,2027-01-05T09:00:00Z,
    """
  groups = """
    Look at Derby: 2 parcels
      P5: 1d 22h overdue, left behind; departed Leeds, 2027-01-04 08:10; not at Bristol
      P4: 1d 15h overdue, left behind; arrived Derby, 2027-01-04 10:36; not at Bristol

    Look at Exeter: 1 parcel
      P6: 3h 15m overdue, quiet; seen Exeter, 2027-01-05 06:00
    """
  with_tool(() => {
    expect run_on(example, "--only sheets", log)
      == printed_part(example_counts, example_heading, groups)
  })
}

test "sweeps and missing rows add up, in any order" with scenarios {
  log = log_of("""
    06T08:00 Bristol swept
    P5: 06T08:30 Derby missing
    05T07:00 Leeds swept, 05T06:01 Exeter swept, 03T12:00 Exeter swept
    """)
  groups = """
    Look at Derby: 1 parcel
      P4: 1d 15h overdue, left behind; arrived Derby, 2027-01-04 10:36; not at Bristol

    Nowhere left to look: 2 parcels
      P5: 1d 22h overdue, left behind; departed Leeds, 2027-01-04 08:10; not at Derby, Leeds, Bristol
      P6: 3h 15m overdue, quiet; seen Exeter, 2027-01-05 06:00; not at Exeter
    """
  with_tool(() => {
    expect run_on(example, "--only sheets", log)
      == printed_part(example_counts, example_heading, groups)
  })
}

test "a sweep doesn't count for a parcel that has been scanned since" with scenarios {
  scans = example + rows_of("P7 P8: 04T09:00 Exeter seen\nP8: 05T08:00 Exeter seen")
  groups = """
    Look at Derby: 2 parcels
      P5: 1d 22h overdue, left behind; departed Leeds, 2027-01-04 08:10
      P4: 1d 15h overdue, left behind; arrived Derby, 2027-01-04 10:36

    Look at Exeter: 2 parcels
      P6: 3h 15m overdue, quiet; seen Exeter, 2027-01-05 06:00
      P8: 1h 15m overdue, quiet; seen Exeter, 2027-01-05 08:00

    Nowhere left to look: 1 parcel
      P7: 1d 0h overdue, quiet; seen Exeter, 2027-01-04 09:00; not at Exeter
    """
  with_tool(() => {
    expect run_on(scans, "--only sheets", log_of("04T20:00 Exeter swept"))
      == printed_part("8 parcels, 20 scans, 2 shared loads", example_heading, groups)
  })
}

// P5 left Leeds at 08:10. Its truck reached Derby at 10:30, and its companions Bristol at 17:15.
test "a sweep before the parcel could have been there rules nothing out" with scenarios {
  early = log_of("04T10:29 Derby swept, 04T17:14 Bristol swept")
  in_time = log_of("04T10:30 Derby swept, 04T17:15 Bristol swept")
  lead = "P5: 1d 22h overdue, left behind; departed Leeds, 2027-01-04 08:10"
  with_tool(() => {
    expect run_on(example, "--only sheets --parcel P5", early)
      == printed_part(example_counts, example_heading, "Look at Derby: 1 parcel\n  {lead}")
    expect run_on(example, "--only sheets --parcel P5", in_time) == printed_part(
      example_counts,
      example_heading,
      "Look at Leeds: 1 parcel\n  {lead}; not at Derby, Bristol",
    )
  })
}
