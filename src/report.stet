// Words the findings for a person to read.
import time
import unicode
import ./loads { Load }
import ./scans { Parcel }

pub fn summary(parcels: [Parcel], loads: [Load]) -> Text {
  counts = [
    parcels.size.with_noun("parcel", "parcels"),
    parcels.sum(parcel => parcel.scans.size).with_noun("scan", "scans"),
    loads.size.with_noun("shared load", "shared loads"),
  ]
  "{counts.join(", ")}. Times are in UTC.\n"
}

pub fn loads_section(loads: [Load]) -> Text {
  if loads.is_empty() { return "\nLOADS\nNone.\n" }
  var rows: List<List<Text>> = [["Load", "From", "Left", "To", "Arrived", "Scanned"]]
  for id, load in loads {
    rows.push([
      load_name(id),
      load.from,
      clock(load.left()),
      load.to,
      clock(load.arrived()),
      "{load.witnesses.size}",
    ])
  }

  "\nLOADS\n{unicode.format_table(rows, [:left, :left, :left, :left, :left, :right])}"
}

fn load_name(id: Int) -> Text { "L{id + 1}" }

fn clock(moment: Moment) -> Text {
  of_day = time.time_of_day(moment)
  "{time.date(moment)} {of_day.hour.zero_pad(2)}:{of_day.minute.zero_pad(2)}"
}
