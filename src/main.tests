// These tests run the real main on a simulated machine.
import server/scenarios { CommandResult, run_command }

const one_scan = "parcel,time,place,event\na,2027-01-04T08:00:00Z,York,seen\n"

fn with_tool(scene: fn()) {
  scenarios.run(main, autostart: false, files: [("one.csv", one_scan)], scene)
}

test "scans come from a file or from standard input" with scenarios {
  with_tool(() => {
    expect run_command("one.csv").stdout.starts_with("1 parcel, 1 scan")
    expect run_command("-", input: one_scan) == run_command("one.csv")
  })
}

test "bad scans exit with 1, and a missing file with 2" with scenarios {
  with_tool(() => {
    expect run_command("-", input: "{one_scan}a,2027-01-04T09:00:00Z,,seen\n")
      == CommandResult { exit_code: 1, stderr: "parcels: line 3: the place is blank\n" }
    expect run_command("x")
      == CommandResult { exit_code: 2, stderr: "parcels: \"x\": no such file or folder\n" }
  })
}

test "--window says how close together a load's scans are" with scenarios {
  input = """
    parcel,time,place,event
    a,2027-01-04T08:00:00Z,Leeds,departed
    b,2027-01-04T08:40:00Z,Leeds,departed
    a,2027-01-04T12:00:00Z,York,arrived
    b,2027-01-04T12:05:00Z,York,arrived
    """
  with_tool(() => {
    expect run_command("-", input: input).stdout.contains("LOADS\nNone.\n")
    expect run_command("- --window 1h", input: input).stdout
      .contains("L1    Leeds  2027-01-04 08:40  York  2027-01-04 12:00        2\n")
    expect run_command("- --window=-1h", input: input).exit_code == 2
  })
}

test "a journey shows its scans, its loads, and the moves that no load accounts for"
    with scenarios {
  input = """
    parcel,time,place,event
    a,2027-01-04T08:00:00Z,Leeds,departed
    a,2027-01-04T12:00:00Z,York,arrived
    a,2027-01-04T15:00:00Z,Hull,departed
    a,2027-01-04T16:00:00Z,Goole,delivered
    b,2027-01-04T08:10:00Z,Leeds,departed
    b,2027-01-04T12:05:00Z,York,arrived
    """
  journey = """
    a
      2027-01-04 08:00  departed   Leeds
                        rode       L1 Leeds -> York
      2027-01-04 12:00  arrived    York
                        gap        York -> Hull, which no load explains
      2027-01-04 15:00  departed   Hull
                        moved      Hull -> Goole, in no shared load
      2027-01-04 16:00  delivered  Goole
    """
  with_tool(() => {
    expect run_command("-", input: input).stdout.contains(journey)
  })
}

test "control characters in the scans don't reach the terminal" with scenarios {
  input = "parcel,time,place,event\n\"a\nb\",2027-01-04T08:00:00Z,\u{1b}[2J,seen\n"
  with_tool(() => {
    output = run_command("-", input: input).stdout
    expect output.contains("a\u{fffd}b\n") and not output.contains("\u{1b}")
  })
}

test "an inferred leg is labeled, and shows its times" with scenarios {
  input = """
    parcel,time,place,event
    a,2027-01-04T08:00:00Z,Leeds,departed
    a,2027-01-04T12:00:00Z,York,arrived
    b,2027-01-04T08:10:00Z,Leeds,departed
    b,2027-01-04T12:05:00Z,York,arrived
    c,2027-01-04T07:00:00Z,Leeds,seen
    c,2027-01-04T15:00:00Z,York,delivered
    """
  journey = """
    c
      2027-01-04 07:00  seen       Leeds
                        INFERRED   L1 Leeds -> York, 2027-01-04 08:10 to 12:00
      2027-01-04 15:00  delivered  York
    """
  with_tool(() => {
    expect run_command("-", input: input).stdout.contains(journey)
  })
}
