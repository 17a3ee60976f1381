// The command: reads the options, the scans and any search log, and prints the report.
import cli
import io
import ./evidence { Evidence }
import ./journeys
import ./options { Options }
import ./report
import ./rows { BadInput }
import ./scans { Parcel }
import ./search_log { SearchLog }

// An option that doesn't suit these scans.
type Mismatch = scan_after_now(Moment) | unknown_parcel(Text)

// Leaving out the scans after --now would let an inferred leg contradict them, so it's refused.
fn present_time(parcels: [Parcel], given: Moment?) -> Moment {
  claim if succeeds {
    every parcel in parcels {
      every scan in parcel.scans { scan.time <= result }
    }
  }

  latest = parcels.map(parcel => parcel.last_scan().time).max() else panic("there are scans")
  now = given else latest
  if now < latest { fail Mismatch.scan_after_now(latest) }
  now
}

fn findings(parcels: [Parcel], log: SearchLog, options: Options) -> Text {
  // The report is on what was given, and is returned whole.
  claim before Evidence.report(evidence, used_log, used_options) {
    Evidence.new(parcels, _, options) returned evidence
      and used_log == log
      and used_options == options
  }

  claim journeys.rebuild_all.calls.size <= 1
  claim if succeeds {
    every Evidence.report(_, _, _) returned text { result == text }
  }

  for id in options.parcels {
    if not parcels.any(parcel => parcel.id == id) { fail Mismatch.unknown_parcel(id) }
  }

  if parcels.is_empty() { return report.summary([], []) }
  now = present_time(parcels, options.now?.moment())
  Evidence(parcels, now, options).report(log, options)
}

// A log can only add to the end of the report, and adds nothing unless the sheets are printed.
pub proof fn log_changes_only_sheets(parcels: [Parcel], log: SearchLog, options: Options) {
  claim if options.only != :sheets
      and findings(parcels, log, options) returns with_log
      and findings(parcels, SearchLog {}, Options { ..options, searches: none }) returns without {
    if options.shows(:sheets) { with_log.starts_with(without) } else { with_log == without }
  }
}

fn read_searches(given: cli.FileOrDash?, parcels: [Parcel]) -> SearchLog {
  file = given else return SearchLog {}
  search_log.read_log(io.reader_or_stdin(file.path()).read_all(), parcels)
}

// cli keeps only the last use of an option. A List would keep them all, but then --help would say
// that it can be repeated.
fn count_logs_named() -> Int {
  args = Env.args()
  end = args.find_where(arg => arg == "--") else args.size
  args[..end].count(arg => arg == "--searches" or arg.starts_with("--searches="))
}

fn main() -> u8 {
  claim before io.write_stdout(bytes) {
    any findings(_, _, _) returned text { bytes == text.bytes }
  }

  options = cli.read<Options>("parcels") catch e { return cli.report(e) }
  if count_logs_named() > 1 {
    return io.report(2, "parcels: --searches may be given only once")
  }

  if options.file.path() is none and options.searches is some(file) and file.path() is none {
    return io.report(2, "parcels: the scans and the search log can't both be standard input")
  }

  input = io.reader_or_stdin(options.file.path()).read_all() catch e {
    return io.report(2, "parcels: {e}")
  }

  text = input.utf8() else return io.report(1, "parcels: the scans aren't UTF-8 text")
  parcels = scans.read_parcels(text, options.window) catch e { return io.report(1, "parcels: {e}") }
  log = read_searches(options.searches, parcels) catch e {
    return match e {
      io.Error(reason) => io.report(2, "parcels: search log: {reason}")
      BadInput(problem) => io.report(1, "parcels: search log: {problem}")
    }
  }

  output = findings(parcels, log, options) catch e {
    return match e {
      :scan_after_now(at) => io.report(2, "parcels: --now is before the latest scan, at {at}")
      :unknown_parcel(id) => io.report(2, "parcels: there are no scans of parcel {id}")
    }
  }

  io.write_stdout(output) catch e { return io.report(3, "parcels: output was lost: {e}") }

  0
}
