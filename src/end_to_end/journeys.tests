// How a parcel's journey is printed.
import server/scenarios
import ../main { with_tool }
import ./helpers { run_on, scans_of }

test "a journey shows its scans, its loads, and the moves that no load accounts for"
    with scenarios {
  scans = scans_of("""
    a: 04T08:00 Leeds departed, 04T12:00 York arrived
    a: 04T15:00 Hull departed, 04T16:00 Goole delivered
    b: 04T08:10 Leeds departed, 04T12:05 York arrived
    """)
  journey = """
    a
      2027-01-04 08:00  departed   Leeds
                        rode       L1 Leeds -> York
      2027-01-04 12:00  arrived    York
                        gap        York -> Hull, which no load explains
      2027-01-04 15:00  departed   Hull
                        moved      Hull -> Goole, in no shared load
      2027-01-04 16:00  delivered  Goole
    """
  with_tool(() => { expect run_on(scans).stdout.contains(journey) })
}

test "an inferred leg is labeled, and shows its times" with scenarios {
  scans = scans_of("""
    a: 04T08:00 Leeds departed, 04T12:00 York arrived
    b: 04T08:10 Leeds departed, 04T12:05 York arrived
    c: 04T07:00 Leeds seen, 04T15:00 York delivered
    """)
  journey = """
    c
      2027-01-04 07:00  seen       Leeds
                        INFERRED   L1 Leeds -> York, 2027-01-04 08:10 to 12:00
      2027-01-04 15:00  delivered  York
    """
  with_tool(() => { expect run_on(scans).stdout.contains(journey) })
}

test "a leg that runs overnight shows both days, and a trip alone is a move" with scenarios {
  scans = scans_of("""
    a b: 04T22:00 Leeds departed, 05T03:00 York arrived
    c: 04T20:00 Leeds seen, 05T08:00 York departed, 05T09:00 Hull arrived
    """)
  journey = """
    c
      2027-01-04 20:00  seen       Leeds
                        INFERRED   L1 Leeds -> York, 2027-01-04 22:00 to 2027-01-05 03:00
      2027-01-05 08:00  departed   York
                        moved      York -> Hull, in no shared load
      2027-01-05 09:00  arrived    Hull
    """
  with_tool(() => { expect run_on(scans).stdout.contains(journey) })
}
