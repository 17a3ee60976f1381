// How the tests that run the real main write its input, run it, and say what it should print.
import server/scenarios { CommandResult, run_command, write_file }

pub const one_scan = "parcel,time,place,event\na,2027-01-04T08:00:00Z,York,seen\n"
pub const example: Str = embed "../../examples/scans.csv"
pub const example_report: Str = embed "../../examples/report.txt"
pub const example_counts = "6 parcels, 17 scans, 2 shared loads"
pub const example_heading = "SEARCH SHEETS as of 2027-01-06 09:15"

// Turns a line such as "A B: 04T08:00 Leeds departed, 04T10:30 Derby arrived" into CSV, with those
// two rows for each of the parcels A and B. The times are in January 2027. A line that names no
// parcel, such as "06T14:00 Derby swept", leaves that cell blank.
pub fn rows_of(lines: Str) -> Text {
  var rows = ""
  for line in lines.lines() {
    (start, rest) = line.cut_text(": ")
    ids: List<Str> = if rest is none { [""] } else { start.words().list() }
    for id in ids {
      for entry in (rest else start).split(',') {
        [time, place, word] = entry.words().list() else panic("an entry has three words")
        rows += "{id},2027-01-{time}:00Z,{place},{word}\n"
      }
    }
  }

  rows
}

pub fn scans_of(lines: Str) -> Text { "parcel,time,place,event\n{rows_of(lines)}" }

pub fn log_of(lines: Str) -> Text { "parcel,time,place,result\n{rows_of(lines)}" }

// Gives the scans on standard input, and any search log in a file.
pub fn run_on(scans: Str, options: Str = "", log: Str? = none) -> CommandResult {
  searches = log else return run_command("- {options}", input: scans)
  write_file("log.csv", searches)
  run_command("- --searches log.csv {options}", input: scans)
}

// A run that prints these lines, and nothing else.
pub fn printed(lines: Str) -> CommandResult { CommandResult { stdout: "{lines}\n" } }

// A run with --only, which prints the line of counts and one part of the report.
pub fn printed_part(counts: Str, heading: Str, part: Str) -> CommandResult {
  printed("{counts}. Times are in UTC.\n\n{heading}\n{part}")
}

// The ride from Leeds to Derby on this day, which many of the tests' parcels start with.
pub fn to_derby(day: Str) -> Text { "{day}T08:00 Leeds departed, {day}T10:30 Derby arrived" }
