// The command: reads the options, the scans and any search log, and prints the report.
import cli
import io
import time
import ./journeys { Journey }
import ./loads
import ./network { Network }
import ./real_loads
import ./report
import ./rows { BadInput }
import ./scans { Parcel, Watch }
import ./search { Lead }
import ./search_log { SearchLog }
import ./search_rules
import ./sheets
import ./timeline { Step }
import ./vans

// Rebuilds parcel journeys from patchy scans, and lists where to look for the quiet ones.
data Options {
  file: cli.FileOrDash,  // CSV with the columns parcel, time, place and event, or - for stdin
  window: loads.Window = 30m,  // how far apart the scans at one end of a load may be
  quiet_after: Patience = 24h,  // how long a parcel may go unscanned before it's searched for
  now: time.Timestamp?,  // the present, such as 2027-01-06T09:00:00Z (the latest scan by default)
  searches: cli.FileOrDash?,  // a search log: CSV with the columns parcel, time, place and result
  only: Section?,  // print just this part
  parcels: List<Text>,  // print just what concerns this parcel
}

Options is cli.Cli {
  file as "SCANS",
  now as "--now WHEN",
  searches as "--searches FILE",
  only as "--only",
  parcels as "--parcel ID"
}

fn Options.shows(self, section: Section) -> Bool {
  if @only is some(only) { return only == section }
  section is not :sheets or @searches is not none
}

fn Options.concerns(self, parcel: Parcel) -> Bool { @parcels.is_empty() or @parcels.has(parcel.id) }

type Patience = Duration where it >= 0s, "can't be negative"

type Section = loads | journeys | search | sheets

// An option that doesn't suit these scans.
type Mismatch = scan_after_now(Moment) | unknown_parcel(Text)

// Leaving out the scans after --now would let an inferred leg contradict them, so it's refused.
fn present_time(parcels: [Parcel], given: Moment?) -> Moment {
  claim if succeeds {
    every parcel in parcels {
      every scan in parcel.scans { scan.time <= result }
    }
  }

  latest = parcels.map(parcel => parcel.last_scan().time).max() else panic("there are scans")
  now = given else latest
  if now < latest { fail Mismatch.scan_after_now(latest) }
  now
}

// What every part of the report is about. Every parcel counts as evidence, whichever are printed.
type Evidence { parcels: [Parcel], network: Network, journeys: List<Journey>, watch: Watch }
  claim @journeys.map(journey => journey.parcel) == @parcels
  claim search_rules.is_all_past(@journeys, @network.loads, @watch.now)
  claim every i, journey in @journeys {
    if vans.may_be_on_van(i, @journeys, @network.window) {
      journey.timeline.steps.last() == Step.scan(journey.parcel.last_scan())
    }
  }

fn Evidence.new(parcels: [Parcel], now: Moment, options: Options) -> Evidence {
  proved require every parcel in parcels {
    every scan in parcel.scans { scan.time <= now }
  }

  claim result.parcels == parcels and result.watch.quiet_after == options.quiet_after
  claim result.network.window == options.window
  claim every load in result.network.loads { load.is_revealed_by(parcels, options.window) }

  // So what's proved of rebuilt journeys holds of these.
  claim any journeys.rebuild_all(given, network, watch) returned rebuilt {
    given == parcels
      and network == result.network
      and watch == result.watch
      and rebuilt == result.journeys
  }

  watch = Watch { now, quiet_after: options.quiet_after }
  network = real_loads.build_network(parcels, options.window)
  rebuilt = journeys.rebuild_all(parcels, network, watch)
  Evidence { parcels, network, journeys: rebuilt, watch }
}

// Each quiet parcel that --parcel keeps is listed once, in order, and is rightly judged.
spec fn Evidence.has_search_list(self, leads: [Lead], options: Options) -> Bool {
  (every i, parcel in @parcels {
    leads.count(lead => lead.journey == i)
      == if parcel.is_quiet(@watch) and options.concerns(parcel) { 1 } else { 0 }
  })
    and search_rules.is_in_order(leads)
    and every lead in leads {
      lead.due <= @watch.now and search_rules.is_right(lead, @journeys, @network.loads, @watch)
    }
}

fn Evidence.search_list(self, options: Options) -> List<Lead> {
  claim @has_search_list(result, options)

  // Nobody is sent to search a depot for a parcel that may be on a van.
  claim every lead in result {
    if vans.may_be_on_van(lead.journey, @journeys, @network.window) { lead.status is :quiet }
  }

  var leads = search.search_list(@journeys, @network, @watch)
  leads.retain(lead => options.concerns(@journeys[lead.journey].parcel))
  leads
}

// --only and --parcel choose what's printed.
fn Evidence.report(self, log: SearchLog, options: Options) -> Text {
  claim before report.loads_section(all_loads, _) { all_loads == @network.loads }
  claim before report.journeys_section(shown) {
    shown == @journeys.filter(journey => options.concerns(journey.parcel))
  }

  claim before report.search_section(leads, searched, all_loads, watch) {
    Evidence.search_list(self, options) returned leads
      and searched == @journeys
      and all_loads == @network.loads
      and watch == @watch
  }

  claim before report.sheets_section(sorted, leads, searched, _) {
    Evidence.search_list(self, options) returned leads
      and searched == @journeys
      and sheets.list_each_once(sorted, leads)
      and sheets.are_right(sorted, leads, @journeys, @network.loads, log)
  }

  claim every report.journeys_section(_) returned section { result.contains(section) }
  claim every report.search_section(_, _, _, _) returned section {
    if options.shows(:sheets) { result.contains(section) } else { result.ends_with(section) }
  }

  claim every report.sheets_section(_, _, _, _) returned section { result.ends_with(section) }

  chosen = @journeys.filter(journey => options.concerns(journey.parcel))
  var output = report.summary(@parcels, @network.loads)
  if options.shows(:loads) { output += report.loads_section(@network.loads, chosen) }
  if options.shows(:journeys) {
    section = report.journeys_section(chosen)
    spec start = output.size
    output += section
    prove appears_at(output, section, start)
  }

  if not options.shows(:search) and not options.shows(:sheets) { return output }
  leads = @search_list(options)
  if options.shows(:search) {
    section = report.search_section(leads, @journeys, @network.loads, @watch)
    spec start = output.size
    output += section
    prove appears_at(output, section, start)
  }

  if options.shows(:sheets) {
    sorted = sheets.sheets_for(leads, @journeys, @network.loads, log)
    output += report.sheets_section(sorted, leads, @journeys, @watch.now)
  }

  output
}

fn findings(parcels: [Parcel], log: SearchLog, options: Options) -> Text {
  // The report is on what was given, and is returned whole.
  claim before Evidence.report(evidence, used_log, used_options) {
    Evidence.new(parcels, _, options) returned evidence
      and used_log == log
      and used_options == options
  }

  claim journeys.rebuild_all.calls.size <= 1
  claim if succeeds {
    every Evidence.report(_, _, _) returned text { result == text }
  }

  for id in options.parcels {
    if not parcels.any(parcel => parcel.id == id) { fail Mismatch.unknown_parcel(id) }
  }

  if parcels.is_empty() { return report.summary([], []) }
  now = present_time(parcels, options.now?.moment())
  Evidence(parcels, now, options).report(log, options)
}

// A log can only add to the end of the report, and adds nothing unless the sheets are printed.
pub proof fn log_changes_only_sheets(parcels: [Parcel], log: SearchLog, options: Options) {
  claim if options.only != :sheets
      and findings(parcels, log, options) returns with_log
      and findings(parcels, SearchLog {}, Options { ..options, searches: none }) returns without {
    if options.shows(:sheets) { with_log.starts_with(without) } else { with_log == without }
  }
}

fn read_searches(given: cli.FileOrDash?, parcels: [Parcel]) -> SearchLog {
  file = given else return SearchLog {}
  search_log.read_log(io.reader_or_stdin(file.path()).read_all(), parcels)
}

// cli keeps only the last use of an option. A List would keep them all, but then --help would say
// that it can be repeated.
fn count_logs_named() -> Int {
  args = Env.args()
  end = args.find_where(arg => arg == "--") else args.size
  args[..end].count(arg => arg == "--searches" or arg.starts_with("--searches="))
}

fn main() -> u8 {
  claim before io.write_stdout(bytes) {
    any findings(_, _, _) returned text { bytes == text.bytes }
  }

  options = cli.read<Options>("parcels") catch e { return cli.report(e) }
  if count_logs_named() > 1 {
    return io.report(2, "parcels: --searches may be given only once")
  }

  if options.file.path() is none and options.searches is some(file) and file.path() is none {
    return io.report(2, "parcels: the scans and the search log can't both be standard input")
  }

  input = io.reader_or_stdin(options.file.path()).read_all() catch e {
    return io.report(2, "parcels: {e}")
  }

  text = input.utf8() else return io.report(1, "parcels: the scans aren't UTF-8 text")
  parcels = scans.read_parcels(text, options.window) catch e { return io.report(1, "parcels: {e}") }
  log = read_searches(options.searches, parcels) catch e {
    return match e {
      io.Error(reason) => io.report(2, "parcels: search log: {reason}")
      BadInput(problem) => io.report(1, "parcels: search log: {problem}")
    }
  }

  output = findings(parcels, log, options) catch e {
    return match e {
      :scan_after_now(at) => io.report(2, "parcels: --now is before the latest scan, at {at}")
      :unknown_parcel(id) => io.report(2, "parcels: there are no scans of parcel {id}")
    }
  }

  io.write_stdout(output) catch e { return io.report(3, "parcels: output was lost: {e}") }

  0
}
