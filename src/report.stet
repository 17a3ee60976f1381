// Words the findings for a person to read.
import printf
import time
import unicode
import ./companions { Companions }
import ./journeys { Journey }
import ./loads { Load, is_hop }
import ./scans { Parcel, Scan, Watch }
import ./search { LastLoad, Lead, Status }
import ./sheets { Progress, Sheet }
import ./timeline { Leg, Step }

pub fn summary(parcels: [Parcel], loads: [Load]) -> Text {
  counts = [
    parcels.size.with_noun("parcel", "parcels"),
    parcels.sum(parcel => parcel.scans.size).with_noun("scan", "scans"),
    loads.size.with_noun("shared load", "shared loads"),
  ]
  "{counts.join(", ")}. Times are in UTC.\n"
}

// Lists the loads that these journeys rode in.
pub fn loads_section(loads: [Load], journeys: [Journey]) -> Text {
  ridden = Set.of(journeys.flat_map(journey => journey.timeline.legs().map(leg => leg.load)))
  if ridden.is_empty() { return "\nLOADS\nNone.\n" }
  var rows: List<List<Text>> = [["Load", "From", "Left", "To", "Arrived", "Scanned"]]
  for id, load in loads {
    if not ridden.has(id) { continue }
    rows.push([
      load_name(id),
      load.from,
      clock(load.left()),
      load.to,
      clock(load.arrived()),
      "{load.witnesses.size}",
    ])
  }

  "\nLOADS\n{unicode.format_table(rows, [:left, :left, :left, :left, :left, :right])}"
}

pub fn journeys_section(journeys: [Journey]) -> Text {
  claim every journey in journeys { result.contains(journey_text(journey)) }

  if journeys.is_empty() { return "\nJOURNEYS\nNone.\n" }
  "\nJOURNEYS\n{journeys.map(journey => journey_text(journey)).join("\n")}"
}

spec fn shows_legs(text: [u8], steps: [Step]) -> Bool {
  every step in steps {
    if step is :leg(leg) { text.contains("\n".bytes + leg_heading(leg)) }
  }
}

fn journey_text(journey: Journey) -> Text {
  claim shows_legs(result, journey.timeline.steps)

  steps = journey.timeline.steps
  var text = line(journey.parcel.id)
  for i, step in steps {
    // Each step starts a new line, and those already shown stay shown.
    invariant text.bytes.last() == '\n' and shows_legs(text, steps[..i])

    match step {
      :leg(leg) => text += leg_line(leg, is_last: i == steps.size - 1)
      :scan(scan) => {
        if i > 0 and steps[i - 1] is :scan(previous) and previous.place != scan.place {
          text += gap_line(previous, scan)
        }

        text += step_line(clock(scan.time), scan.recorded_event().name, scan.place)
      }
    }
  }

  text
}

// How a leg's line starts: with a label that says whether it's inferred, and then its load.
spec fn leg_heading(leg: Leg) -> [u8] {
  label = if leg.basis is :inferred(_) { "INFERRED   " } else { "rode       " }
  "                    ".bytes + label.bytes + load_heading(leg)
}

spec fn load_heading(leg: Leg) -> [u8] {
  claim is_plain(result)

  "L".bytes + signed_decimal(leg.load + 1) + " ".bytes
}

fn leg_line(leg: Leg, is_last: Bool) -> Text {
  claim is_one_line(result) and result.bytes.starts_with(leg_heading(leg))

  ride = ride_name(leg)
  (label, detail) = match leg.basis {
    :scanned => ("rode", ride)
    :inferred(_) => {
      ending = if is_last { ", but never scanned off" } else { "" }
      ("INFERRED", "{ride}, {period(leg.left, leg.arrived)}{ending}{doubt(leg)}")
    }
  }

  // The line has its heading before control characters are replaced, and that leaves it alone.
  prove "rode".pad_end(9) == "rode     "
  prove "INFERRED".pad_end(9) == "INFERRED "
  spec raw = "  {"".pad_end(16)}  {label.pad_end(9)}  {detail}"
  prove raw.starts_with(leg_heading(leg))
  step_line("", label, detail)
}

fn doubt(leg: Leg) -> Str {
  if leg.has_rivals() { " (other loads fit too)" } else { "" }
}

// A move that no load accounts for.
fn gap_line(start: Scan, end: Scan) -> Text {
  if is_hop(start, end) or (start.event is :departed and end.event is :delivered) {
    step_line("", "moved", "{start.place} -> {end.place}, in no shared load")
  } else {
    step_line("", "gap", "{start.place} -> {end.place}, which no load explains")
  }
}

fn step_line(when: Str, label: Str, detail: Str) -> Text {
  line("  {when.pad_end(16)}  {label.pad_end(9)}  {detail}")
}

pub fn search_section(leads: [Lead], journeys: [Journey], loads: [Load], watch: Watch) -> Text {
  claim every lead in leads {
    result.contains(lead_text(lead, journeys[lead.journey].parcel, loads, watch.now))
  }

  heading = "\nSEARCH LIST as of {clock(watch.now)}, most overdue first\n"
  if leads.is_empty() {
    return "{heading}None. A parcel is listed after {length(watch.quiet_after)} with no scan.\n"
  }

  entries = leads.map(lead => lead_text(lead, journeys[lead.journey].parcel, loads, watch.now))
  proof join_keeps_parts(entries.map(entry => entry.bytes), "\n")
  heading + entries.join("\n")
}

proof fn join_keeps_parts(parts: [[u8]], separator: [u8]) {
  claim every part in parts { parts.join(separator).contains(part) }

  if parts.size > 1 { join_keeps_parts(parts[..parts.size - 1], separator) }
}

table status_label(status: Status) -> Str {
  :left_behind     => "left behind"
  :not_scanned_off => "not scanned off its load"
  :quiet           => "quiet"
}

fn lead_text(lead: Lead, parcel: Parcel, loads: [Load], now: Moment) -> Text {
  claim if lead.last_load is some(known) { result.contains(last_load_heading(known.leg)) }

  scan = parcel.last_scan()
  var text = line(lead_heading(lead, parcel, now))
  text += fact_line("Look", where_to_look(scan, lead.last_load))
  text += fact_line("Last scan", scan_name(scan))
  if lead.last_load is some(last_load) {
    text += last_load_line(last_load.leg, loads)
    text += companion_lines(last_load.companions)
  } else {
    text += fact_line("Last load", "none found")
  }

  for rival in lead.rivals {
    text += fact_line("Or", "it left on {load_name(rival)} to {loads[rival].to}")
  }

  text
}

fn lead_heading(lead: Lead, parcel: Parcel, now: Moment) -> Text {
  "{parcel.id}: {length(now - lead.due)} overdue, {status_label(lead.status)}"
}

fn scan_name(scan: Scan) -> Text {
  "{scan.recorded_event().name} {scan.place}, {clock(scan.time)}"
}

fn companion_lines(companions: Companions) -> Text {
  farther = companions.sightings.sum(sighting => sighting.count)
  var text = fact_line("Companions", "{farther} of {companions.count} scanned farther along")
  for sighting in companions.sightings {
    verb = if sighting.is_delivery { "delivered" } else { "next appeared" }
    text += fact_line(
      "",
      "{sighting.count} {verb} at {sighting.place}, from {clock(sighting.first)}",
    )
  }

  text
}

// How the line about a parcel's last load starts: with the label if it's inferred, and the load.
spec fn last_load_heading(leg: Leg) -> [u8] {
  label = if leg.basis is :inferred(_) { "INFERRED " } else { "" }
  "  Last load   ".bytes + label.bytes + load_heading(leg)
}

fn last_load_line(leg: Leg, loads: [Load]) -> Text {
  claim is_one_line(result) and result.bytes.starts_with(last_load_heading(leg))

  label = if leg.basis is :scanned { "" } else { "INFERRED " }
  detail = "{label}{ride_name(leg)}, which arrived {clock(loads[leg.load].arrived())}{doubt(leg)}"
  text = fact_line("Last load", detail)
  proof start_is_printed(text, "  {"Last load".pad_end(10)}  {detail}", last_load_heading(leg))
  text
}

fn where_to_look(last_scan: Scan, last_load: LastLoad?) -> Text {
  if last_load is some(known) and known.position is :aboard {
    "at {known.leg.to}, on the vehicle, or on the dock at {known.leg.from}"
  } else if last_scan.event is :departed {
    "on the way out of {last_scan.place}"
  } else {
    "at {last_scan.place}"
  }
}

fn fact_line(label: Str, detail: Str) -> Text { line("  {label.pad_end(10)}  {detail}") }

pub fn sheets_section(sheets: [Sheet], leads: [Lead], journeys: [Journey], now: Moment) -> Text {
  heading = "\nSEARCH SHEETS as of {clock(now)}\n"
  if sheets.is_empty() { return "{heading}None.\n" }
  heading + sheets.map(sheet => sheet_text(sheet, leads, journeys, now)).join("\n")
}

fn sheet_text(sheet: Sheet, leads: [Lead], journeys: [Journey], now: Moment) -> Text {
  title: Text = match sheet.heading {
    :look_at(place) => "Look at {place}"
    :nowhere_left => "Nowhere left to look"
    :found => "Found"
  }

  var text = line("{title}: {sheet.entries.size.with_noun("parcel", "parcels")}")
  for entry in sheet.entries {
    lead = leads[entry.lead]
    text += entry_line(entry.progress, lead, journeys[lead.journey].parcel, now)
  }

  text
}

fn entry_line(progress: Progress, lead: Lead, parcel: Parcel, now: Moment) -> Text {
  claim is_one_line(result)

  match progress {
    :found_by(find) => line("  {parcel.id}: at {find.place}, {clock(find.time)}")
    :not_at(places) => {
      ending = if places.is_empty() { "" } else { "; not at {places.join(", ")}" }
      line("  {lead_heading(lead, parcel, now)}; {scan_name(parcel.last_scan())}{ending}")
    }
  }
}

// Ids and places come from the carrier or the log, and mustn't forge a line or drive the terminal.
fn line(text: Str) -> Text {
  claim is_one_line(result)
  claim keeps_plain_start(result, text)

  safe = printf.replace_control_chars(text)
  prove every size in 0..=text.size {
    if is_plain(text.bytes[..size]) { safe.bytes.starts_with(text.bytes[..size]) }
  }

  "{safe}\n"
}

spec fn is_plain(text: [u8]) -> Bool {
  every byte in text { ' ' <= byte <= '~' }
}

// Whatever printable ASCII the original starts with, the printed text starts with too.
spec fn keeps_plain_start(printed: [u8], original: [u8]) -> Bool {
  opaque
  every size in 0..=original.size {
    if is_plain(original[..size]) { printed.starts_with(original[..size]) }
  }
}

proof fn start_is_printed(printed: [u8], original: [u8], start: [u8]) {
  require keeps_plain_start(printed, original), is_plain(start), original.starts_with(start)
  claim printed.starts_with(start)
}

spec fn is_one_line(text: [u8]) -> Bool {
  text.last() == '\n' and every at in 0..text.size - 1 { text[at] >= ' ' and text[at] != 127 }
}

fn load_name(id: Int) -> Text { "L{id + 1}" }

fn ride_name(leg: Leg) -> Text {
  claim result.bytes.starts_with(load_heading(leg))

  "{load_name(leg.load)} {leg.from} -> {leg.to}"
}

fn length(duration: Duration) -> Text {
  minutes = duration / 1m
  hours = minutes / 60
  if hours >= 24 { "{hours / 24}d {hours % 24}h" } else { "{hours}h {minutes % 60}m" }
}

fn clock(moment: Moment) -> Text {
  of_day = time.time_of_day(moment)
  "{time.date(moment)} {of_day.hour.zero_pad(2)}:{of_day.minute.zero_pad(2)}"
}

fn period(start: Moment, end: Moment) -> Text {
  "{clock(start)} to {clock(end).trim_prefix("{time.date(start)} ")}"
}
