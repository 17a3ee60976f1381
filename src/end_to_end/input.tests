// Reading the scans and the search log, and refusing bad ones.
import random
import server/scenarios { CommandResult, run_command, write_file }
import ../main { with_tool }
import ./helpers {
  example, example_counts, example_heading, example_report, log_of, one_scan, printed, printed_part,
  run_on, scans_of,
}

// The scans

test "scans come from a file or from standard input" with scenarios {
  with_tool(() => {
    expect run_command("one.csv").stdout.starts_with("1 parcel, 1 scan")
    expect run_on(one_scan) == run_command("one.csv")
  })
}

test "the example's whole report, whatever the order of its rows" (seed: u16) with scenarios {
  var rows = example.lines(), rng = random.new(seed)
  rng.shuffle(edit rows[1..])
  with_tool(() => {
    expect run_on(rows.join("\n")) == CommandResult { stdout: example_report }
  })
}

test "a file with no scans has an empty report" with scenarios {
  with_tool(() => {
    expect run_on(scans_of("")) == printed("0 parcels, 0 scans, 0 shared loads. Times are in UTC.")
  })
}

test "scans with semicolons are read, though an address has more commas" with scenarios {
  input = """
    parcel;time;place;event;to (name, street, town, county, postcode, country)
    a;2027-01-04T08:00:00Z;York;seen;J Smith, 1 High St, York, Yorks, YO1 1AA, UK
    """
  with_tool(() => { expect run_on(input) == run_command("one.csv") })
}

test "a repeated scan counts once, and a place has the spelling that's last in byte order"
    with scenarios {
  scans = """
    parcel,time,place,event
    P,2027-01-04T10:00:00Z,DERBY,departed
    P,2027-01-04T11:00:00+01:00,Derby,seen
    P,2027-01-04T10:00:00Z,Derby,seen
    P,2027-01-04T05:00:00-05:00,DERBY,arrived
    """
  log = log_of("P: 06T10:00 Derby found, 06T10:00 aNNEX found, 06T10:00 Annex found")
  report = """
    1 parcel, 3 scans, 0 shared loads. Times are in UTC.

    LOADS
    None.

    JOURNEYS
    P
      2027-01-04 10:00  arrived    Derby
      2027-01-04 10:00  seen       Derby
      2027-01-04 10:00  departed   Derby

    SEARCH LIST as of 2027-01-06 12:00, most overdue first
    P: 1d 2h overdue, quiet
      Look        on the way out of Derby
      Last scan   departed Derby, 2027-01-04 10:00
      Last load   none found

    SEARCH SHEETS as of 2027-01-06 12:00
    Found: 1 parcel
      P: at aNNEX, 2027-01-06 10:00
    """
  with_tool(() => {
    expect run_on(scans, "--now 2027-01-06T12:00:00Z", log) == printed(report)
  })
}

test "control characters in the scans don't reach the terminal" with scenarios {
  input = "parcel,time,place,event\n\"a\nb\",2027-01-04T08:00:00Z,\u{1b}[2J,seen\n"
  with_tool(() => {
    output = run_on(input).stdout
    expect output.contains("a\u{fffd}b\n") and not output.contains("\u{1b}")
  })
}

test "bad scans exit with 1, and a missing file with 2" with scenarios {
  with_tool(() => {
    expect run_on("{one_scan}a,2027-01-04T09:00:00Z,,seen\n")
      == CommandResult { exit_code: 1, stderr: "parcels: line 3: the place is blank\n" }
    expect run_command("x")
      == CommandResult { exit_code: 2, stderr: "parcels: \"x\": no such file or folder\n" }
  })
}

test "a header with bars is refused for its missing column, though it has commas too"
    with scenarios {
  input = """
    parcel|time|place|to (name, street, town, postcode)
    P|2027-01-04T08:00:00Z|Leeds|J Smith, 1 High St, York, YO1 1AA
    """
  with_tool(() => {
    expect run_on(input) == CommandResult {
      exit_code: 1,
      stderr: "parcels: line 1: the header has no column called event\n",
    }
  })
}

test "a damaged file gets a report or a message" (position: u16, new_byte: u8?) with scenarios {
  var input = copy example.bytes
  index = Int(position) % input.size
  if new_byte is some(byte) { input[index] = byte } else { input.truncate(index) }
  with_tool(() => {
    write_file("damaged.csv", input)
    outcome = run_command("damaged.csv")
    if outcome.exit_code == 0 {
      expect outcome.stderr.is_empty() and outcome.stdout.contains("Times are in UTC.")
    } else {
      expect outcome.exit_code == 1 and outcome.stdout.is_empty()
      expect outcome.stderr.starts_with("parcels: ")
    }
  })
}

// The search log

test "a log with commas is read, though a note has lines with semicolons" with scenarios {
  log = """
    parcel,time,place,result,notes
    P4,2027-01-06T10:00:00Z,Derby,found,"cage 1; no
    cage 2; no
    cage 3; yes"
    """
  with_tool(() => {
    expect run_on(example, "--only sheets --parcel P4", log) == printed_part(
      example_counts,
      example_heading,
      "Found: 1 parcel\n  P4: at Derby, 2027-01-06 10:00",
    )
  })
}

test "a bad log exits with 1 and no report, whichever part was asked for" with scenarios {
  log = log_of("P: 04T11:40 Derby missing, 04T13:20 Derby maybe")
  options = each("", "--only sheets", "--only loads")
  scans = each(one_scan, scans_of(""))
  with_tool(() => {
    expect run_on(scans, options, log) == CommandResult {
      exit_code: 1,
      stderr: "parcels: search log: line 3: expected missing, found or swept, but got \"maybe\"\n",
    }
  })
}

test "a sweep that names a parcel is a bad row, and so is any other that doesn't" with scenarios {
  named = log_of("06T14:00 Derby swept\nP5: 06T15:00 Leeds swept")
  blank = log_of("06T14:00 Derby swept\nP4: 06T14:00 Derby found\n06T15:00 Leeds missing")
  with_tool(() => {
    expect run_on(example, "--only loads", named) == CommandResult {
      exit_code: 1,
      stderr: "parcels: search log: line 3: a swept row can't name a parcel\n",
    }

    expect run_on(example, "--only sheets", blank) == CommandResult {
      exit_code: 1,
      stderr: "parcels: search log: line 4: the parcel is blank\n",
    }
  })
}

test "a log that can't be read, or standard input twice, exits with 2" with scenarios {
  with_tool(() => {
    expect run_command("one.csv --searches x") == CommandResult {
      exit_code: 2,
      stderr: "parcels: search log: \"x\": no such file or folder\n",
    }

    expect run_on(one_scan, "--searches -") == CommandResult {
      exit_code: 2,
      stderr: "parcels: the scans and the search log can't both be standard input\n",
    }
  })
}

test "a damaged log gets a message, or changes only the sheets" (position: u16, new_byte: u8?)
    with scenarios {
  var log = log_of("P4: 06T10:00 Derby missing\nP5: 06T10:00 Leeds found").into_bytes()
  index = Int(position) % log.size
  if new_byte is some(byte) { log[index] = byte } else { log.truncate(index) }
  with_tool(() => {
    write_file("log.csv", log)
    outcome = run_command("example.csv --searches log.csv")
    if outcome.exit_code == 0 {
      expect outcome.stdout.starts_with("{example_report}\n{example_heading}\n")
    } else {
      expect outcome.exit_code == 1 and outcome.stdout.is_empty()
      expect outcome.stderr.starts_with("parcels: search log: line ")
    }
  })
}
