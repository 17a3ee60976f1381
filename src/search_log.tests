import ./samples { minute, parcels_from }

const header = "parcel,time,place,result\n"
const good_row = "a,1970-01-01T01:00:00Z,York,found\n"

test "columns are found by name, and results and places match in any case" {
  text = """
    Who;Result; Place ;PARCEL;Time
    Al;MISSING; DÜREN;a;1970-01-01T02:00:00+01:00
    Al;found;back ROOM; a ;1970-01-01T00:30:00Z
    Bo;Found;york;A;1970-01-01T00:10:00Z
    """
  log = read_log(text, parcels_from("a: seen Düren 0\nb: seen York 0"))
  expect log.searches.keys() == ["a", "A"]
  expect log.searches.values().join([]) == [
    Search { time: minute(60), place: "Düren", outcome: :missing },
    Search { time: minute(30), place: "back ROOM", outcome: :found },
    Search { time: minute(10), place: "York", outcome: :found },
  ]
}

test "a sweep has no parcel, and each place's latest is kept, in any case and any order" {
  separator = each(",", ";", "\t", "|")
  text = """
    parcel,time,place,result
    ,1970-01-01T00:20:00Z,düren,swept
     ,1970-01-01T02:00:00+01:00,DÜREN, SWEPT
    a,1970-01-01T00:30:00Z,York,found
    "",1970-01-01T00:10:00Z,york,Swept
    ,1970-01-01T00:40:00Z,Düren,swept
    """
  log = read_log(text.replace(",", separator), parcels_from("a: seen Düren 0\nb: seen York 0"))
  expect log.sweeps == Map.of_pairs([("Düren", minute(60)), ("York", minute(10))])
  expect log.searches.keys() == ["a"]
}

test "a log needs a header, but no rows" {
  expect read_log(header, []) == SearchLog {}
  bad = each("", "parcel,time,place,event\n", "parcel,time,place,result,Result\n")
  expect read_log(bad, []) fails BadInput { line: 1, .. }
}

test "a bad row is refused with its line, though its parcel is unknown" {
  row = each(
    ",2027-01-04T08:00:00Z,York,found",
    ",2027-01-04T08:00:00Z,York,missing",
    "a,2027-01-04T08:00:00Z,York,swept",
    ",2027-01-04T08:00:00,York,swept",
    ",2027-01-04T08:00:00Z, ,swept",
    ",2027-01-04T08:00:00Z,York,sweep",
    "a,2027-01-04T08:00:00,York,found",
    "a,2027-01-04T08:00:00Z, ,found",
    "a,2027-01-04T08:00:00Z,York,",
    "a,2027-01-04T08:00:00Z,York,seen",
    "a,2027-01-04T08:00:00Z,York",
    "a,2027-01-04T08:00:00Z,York,found,wet",
    "a,2027-01-04T08:00:00Z,\"York,found",
  )
  expect read_log("{header}{good_row}{row}\n", []) fails BadInput { line: 3, .. }
}

test "a row that isn't UTF-8 is refused with its line" {
  input = concat([header, good_row, "a,1970-01-01T01:00:00Z,D", [0xfc], "ren,found\n", good_row])
  expect read_log(input, []) fails BadInput { line: 3, .. }
}
