// Works out the loads, the journeys and the search list, and puts the report together from them.
import ./journeys { Journey }
import ./network { Network }
import ./options { Options }
import ./real_loads
import ./report
import ./scans { Parcel, Watch }
import ./search { Lead }
import ./search_log { SearchLog }
import ./search_rules
import ./sheets
import ./timeline { Step }
import ./vans

// What every part of the report is about. Every parcel counts as evidence, whichever are printed.
pub type Evidence { parcels: [Parcel], network: Network, journeys: List<Journey>, watch: Watch }
  claim @journeys.map(journey => journey.parcel) == @parcels
  claim search_rules.is_all_past(@journeys, @network.loads, @watch.now)
  claim every i, journey in @journeys {
    if vans.may_be_on_van(i, @journeys, @network.window) {
      journey.timeline.steps.last() == Step.scan(journey.parcel.last_scan())
    }
  }

pub fn Evidence.new(parcels: [Parcel], now: Moment, options: Options) -> Evidence {
  proved require every parcel in parcels {
    every scan in parcel.scans { scan.time <= now }
  }

  claim result.parcels == parcels and result.watch.quiet_after == options.quiet_after
  claim result.network.window == options.window
  claim every load in result.network.loads { load.is_revealed_by(parcels, options.window) }

  // So what's proved of rebuilt journeys holds of these.
  claim any journeys.rebuild_all(given, network, watch) returned rebuilt {
    given == parcels
      and network == result.network
      and watch == result.watch
      and rebuilt == result.journeys
  }

  watch = Watch { now, quiet_after: options.quiet_after }
  network = real_loads.build_network(parcels, options.window)
  rebuilt = journeys.rebuild_all(parcels, network, watch)
  Evidence { parcels, network, journeys: rebuilt, watch }
}

// Each quiet parcel that --parcel keeps is listed once, in order, and is rightly judged.
spec fn Evidence.has_search_list(self, leads: [Lead], options: Options) -> Bool {
  (every i, parcel in @parcels {
    leads.count(lead => lead.journey == i)
      == if parcel.is_quiet(@watch) and options.concerns(parcel) { 1 } else { 0 }
  })
    and search_rules.is_in_order(leads)
    and every lead in leads {
      lead.due <= @watch.now and search_rules.is_right(lead, @journeys, @network.loads, @watch)
    }
}

fn Evidence.search_list(self, options: Options) -> List<Lead> {
  claim @has_search_list(result, options)

  // Nobody is sent to search a depot for a parcel that may be on a van.
  claim every lead in result {
    if vans.may_be_on_van(lead.journey, @journeys, @network.window) { lead.status is :quiet }
  }

  var leads = search.search_list(@journeys, @network, @watch)
  leads.retain(lead => options.concerns(@journeys[lead.journey].parcel))
  leads
}

// --only and --parcel choose what's printed.
pub fn Evidence.report(self, log: SearchLog, options: Options) -> Text {
  claim before report.loads_section(all_loads, _) { all_loads == @network.loads }
  claim before report.journeys_section(shown) {
    shown == @journeys.filter(journey => options.concerns(journey.parcel))
  }

  claim before report.search_section(leads, searched, all_loads, watch) {
    Evidence.search_list(self, options) returned leads
      and searched == @journeys
      and all_loads == @network.loads
      and watch == @watch
  }

  claim before report.sheets_section(sorted, leads, searched, _) {
    Evidence.search_list(self, options) returned leads
      and searched == @journeys
      and sheets.list_each_once(sorted, leads)
      and sheets.are_right(sorted, leads, @journeys, @network.loads, log)
  }

  claim every report.journeys_section(_) returned section { result.contains(section) }
  claim every report.search_section(_, _, _, _) returned section {
    if options.shows(:sheets) { result.contains(section) } else { result.ends_with(section) }
  }

  claim every report.sheets_section(_, _, _, _) returned section { result.ends_with(section) }

  chosen = @journeys.filter(journey => options.concerns(journey.parcel))
  var output = report.summary(@parcels, @network.loads)
  if options.shows(:loads) { output += report.loads_section(@network.loads, chosen) }
  if options.shows(:journeys) {
    section = report.journeys_section(chosen)
    spec start = output.size
    output += section
    prove appears_at(output, section, start)
  }

  if not options.shows(:search) and not options.shows(:sheets) { return output }
  leads = @search_list(options)
  if options.shows(:search) {
    section = report.search_section(leads, @journeys, @network.loads, @watch)
    spec start = output.size
    output += section
    prove appears_at(output, section, start)
  }

  if options.shows(:sheets) {
    sorted = sheets.sheets_for(leads, @journeys, @network.loads, log)
    output += report.sheets_section(sorted, leads, @journeys, @watch.now)
  }

  output
}
