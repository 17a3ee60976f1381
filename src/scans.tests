import random
import time
import ./rows { BadInput }
import ./samples { parcels_from }

const header = "parcel,time,place,event\n"

fn parcels_in(text: Str) -> List<Parcel> { read_parcels(text, 30m) }

fn outline(text: Str) -> List<Text> {
  parcels_in(text).map(parcel => {
    stops = parcel.scans.map(scan => "{scan.event.name} {scan.place}").join(", ")
    "{parcel.id}: {stops}"
  })
}

test "scans are grouped by parcel, sorted across time zones, and kept once" {
  rows = """
    b,2027-01-04T09:00:00Z,York,seen
    a,2027-01-04T09:30:00Z,York,arrived
    a,2027-01-04T10:00:00+02:00,Leeds,departed
    a,2027-01-04T08:00:00Z,Leeds,departed
    """
  expect outline(header + rows) == ["a: departed Leeds, arrived York", "b: seen York"]
}

test "at one instant, a parcel arrives before it departs" {
  rows = "a,2027-01-04T09:00:00Z,York,departed\na,2027-01-04T09:00:00Z,York,arrived"
  expect outline(header + rows) == ["a: arrived York, departed York"]
}

// A gate scan is shown with a star, after the event that it counts as.
fn events(text: Str) -> Text {
  parcels_from("p: {text}")[0].scans
    .map(scan => "{scan.event.name}{if scan.is_gate { "*" } else { "" }}")
    .join(" ")
}

test "a gate scan is measured from the real scan, with only seen scans at its place between" {
  expect events("departed X 0, seen X 20, seen X 30, seen X 31")
    == "departed departed* departed* seen"
  expect events("seen X 0, seen X 1, seen X 20, arrived X 31") == "seen arrived* arrived* arrived"
  expect events("departed X 0, seen Y 1, seen X 2") == "departed seen seen"
  expect events("departed X 0, delivered X 1, seen X 2") == "departed delivered seen"
  expect events("seen X 0, departed X 1, arrived X 2") == "seen departed arrived"
  expect events("arrived X 0, seen X 1, departed X 2") == "arrived seen departed"
}

test "a gate scan keeps its position among the scans at one instant" {
  expect events("departed X 0, seen X 0") == "seen departed"
  expect events("seen X 0, arrived X 0") == "arrived seen"
  expect events("departed X 0, seen X 5, seen Y 5, arrived Y 9")
    == "departed departed* arrived* arrived"
}

test "columns are found by name, and case and padding don't make another place" {
  text = """
    Event;Note; Place ;TIME;Parcel
    ARRIVED;wet; LEEDS;2027-01-04T08:00:00Z;a
    Departed;;Leeds ;2027-01-04T09:00:00Z; a
    """
  expect outline(text) == ["a: arrived Leeds, departed Leeds"]
}

test "other columns are ignored, even if they share a name" {
  others = each("note,note", "Ref,REF", ",")
  text = "parcel,time,place,event,{others}\na,2027-01-04T08:00:00Z,York,seen,x,y"
  expect outline(text) == ["a: seen York"]
}

type Other = note | notes | parcels | blank

test "other columns make no difference, wherever they are" (others: List<Other>, seed: u32) {
  var cells: List<(Text, Text)> = [
    ("parcel", "a"),
    ("time", "2027-01-04T08:00:00Z"),
    ("place", "York"),
    ("event", "seen"),
  ]
  for other in others {
    cells.push((if other is :blank { "" } else { other.name }, "x"))
  }

  var rng = random.new(seed)
  rng.shuffle(edit cells)
  text = "{cells.map(pair => pair.0).join(",")}\n{cells.map(pair => pair.1).join(",")}"
  expect parcels_in(text) == parcels_in("{header}a,2027-01-04T08:00:00Z,York,seen")
}

const separators = [",", ";", "\t", "|"]

// Any cell at all, thick with the characters that could mislead a reader.
fn awkward_cell(edit rng: random.Rng) -> Text {
  pieces = [",", ";", "\t", "|", "\n", "\r\n", "\"", " ", "1", "x"]
  favorite = pieces[rng.below(4)]
  List
    .filled_by(rng.below(20), _ => if rng.below(3) == 0 { pieces[rng.below(10)] } else { favorite })
    .join("")
}

fn csv_line(cells: [Text], separator: Str, edit rng: random.Rng) -> Text {
  written = cells.map(cell => {
    needs_quotes = [separator, "\"", "\n"].any(part => cell.contains(part))
    if needs_quotes or rng.below(8) == 0 { "\"{cell.replace("\"", "\"\"")}\"" } else { copy cell }
  })

  "{written.join(separator)}\n"
}

test "what an ignored column holds makes no difference, with any separator" (seed: u32) {
  var rng = random.new(seed), plain = "", text = ""
  separator = separators[rng.below(4)]
  at = rng.below(5)
  for n in 0..1 + rng.below(5) {
    line: Text = if n == 0 { header.trim() } else { "p{n},2027-01-04T08:00:00Z,York,seen" }
    plain += "{line}\n"
    var cells = line.split(',').map(cell => Text(cell))
    cells.insert(at, awkward_cell(edit rng))
    text += csv_line(cells, separator, edit rng)
  }

  expect parcels_in(text) == parcels_in(plain)
}

test "of several separators that give the four columns, the first is taken" {
  (first, later) = each((0, 1), (0, 2), (0, 3), (1, 2), (1, 3), (2, 3))
  (taken, other) = (separators[first], separators[later])
  note = "{header.trim()},note".replace(",", other)
  text = "{note},{header}x,a,2027-01-04T08:00:00Z,York,seen".replace(",", taken)
  expect outline(text) == ["a: seen York"]
}

test "a bad header is refused for what's really wrong with it" {
  separator = separators[each(0..4)]
  (names, problem) = each(
    ("parcel time place", "no column called event"),
    ("parcel time place event Time", "more than one column called time"),
  )
  note = "\"a,b;c|d\te\""
  expect parcels_in("{names} {note}\n".replace(" ", separator)) fails BadInput(e)
    and e == BadInput { line: 1, problem: "the header has {problem}" }
}

test "a column that's needed can't be given twice" {
  name = each("parcel", "Time", "PLACE", " event")
  expect parcels_in("parcel,time,place,event,{name}\n") fails BadInput { line: 1, .. }
}

test "a bad row is refused with its line" {
  row = each(
    ",2027-01-04T08:00:00Z,York,seen",
    "a,2027-01-04T08:00:00,York,seen",
    "a,2027-02-30T08:00:00Z,York,seen",
    "a,2027-01-04T08:00:00Z, ,seen",
    "a,2027-01-04T08:00:00Z,York,lost",
    "a,2027-01-04T08:00:00Z,York",
    "a,2027-01-04T08:00:00Z,York,seen,wet",
    "a,2027-01-04T08:00:00Z,\"York,seen",
  )
  expect parcels_in("{header}a,2027-01-04T07:00:00Z,York,seen\n{row}\n") fails BadInput {
    line: 3,
    ..,
  }
}

test "a file needs a header, but no rows" {
  expect parcels_in(header).is_empty()
  expect parcels_in(each("", "parcel,time,place\n")) fails BadInput { line: 1, .. }
}

test "a parcel is quiet once its last scan is too old, unless it was delivered then" {
  watch = Watch { now: time.parse("2027-01-05T09:00:00Z") else panic("valid"), quiet_after: 24h }
  rows = """
    just_in_time,2027-01-04T09:00:00Z,York,seen
    late,2027-01-04T08:59:59Z,York,seen
    tied,2027-01-03T09:00:00Z,Hull,delivered
    tied,2027-01-03T09:00:00Z,York,departed
    was_returned,2027-01-03T09:00:00Z,York,delivered
    was_returned,2027-01-03T09:00:01Z,York,seen
    """
  quiet = parcels_in(header + rows).filter(parcel => parcel.is_quiet(watch))
  expect quiet.map(parcel => parcel.id) == ["late", "was_returned"]
}
