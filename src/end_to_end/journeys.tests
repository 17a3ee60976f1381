// Which legs a parcel's journey has, and how it's printed.
import server/scenarios
import ../main { with_tool }
import ./helpers { printed, run_on, scans_of, to_derby }

test "a journey shows its scans, its loads, and the moves that no load accounts for"
    with scenarios {
  scans = scans_of("""
    a: 04T08:00 Leeds departed, 04T12:00 York arrived
    a: 04T15:00 Hull departed, 04T16:00 Goole delivered
    b: 04T08:10 Leeds departed, 04T12:05 York arrived
    """)
  journey = """
    a
      2027-01-04 08:00  departed   Leeds
                        rode       L1 Leeds -> York
      2027-01-04 12:00  arrived    York
                        gap        York -> Hull, which no load explains
      2027-01-04 15:00  departed   Hull
                        moved      Hull -> Goole, in no shared load
      2027-01-04 16:00  delivered  Goole
    """
  with_tool(() => { expect run_on(scans).stdout.contains(journey) })
}

test "an inferred leg is labeled, and shows its times" with scenarios {
  scans = scans_of("""
    a: 04T08:00 Leeds departed, 04T12:00 York arrived
    b: 04T08:10 Leeds departed, 04T12:05 York arrived
    c: 04T07:00 Leeds seen, 04T15:00 York delivered
    """)
  journey = """
    c
      2027-01-04 07:00  seen       Leeds
                        INFERRED   L1 Leeds -> York, 2027-01-04 08:10 to 12:00
      2027-01-04 15:00  delivered  York
    """
  with_tool(() => { expect run_on(scans).stdout.contains(journey) })
}

test "a leg that runs overnight shows both days, and a trip alone is a move" with scenarios {
  scans = scans_of("""
    a b: 04T22:00 Leeds departed, 05T03:00 York arrived
    c: 04T20:00 Leeds seen, 05T08:00 York departed, 05T09:00 Hull arrived
    """)
  journey = """
    c
      2027-01-04 20:00  seen       Leeds
                        INFERRED   L1 Leeds -> York, 2027-01-04 22:00 to 2027-01-05 03:00
      2027-01-05 08:00  departed   York
                        moved      York -> Hull, in no shared load
      2027-01-05 09:00  arrived    Hull
    """
  with_tool(() => { expect run_on(scans).stdout.contains(journey) })
}

test "parcels that missed a hub aren't a direct load, unless they came too soon for that"
    with scenarios {
  scans = scans_of("""
    A B C: 04T18:00 Leeds departed, 04T20:30 Derby arrived
    A B C: 04T23:00 Derby departed, 05T02:15 Bristol arrived
    P Q: 04T18:05 Leeds departed, 05T02:20 Bristol arrived
    R S: 04T18:05 Leeds departed, 05T00:10 Bristol arrived
    """)
  report = """
    7 parcels, 20 scans, 3 shared loads. Times are in UTC.

    LOADS
    Load  From   Left              To       Arrived           Scanned
    L1    Leeds  2027-01-04 18:00  Derby    2027-01-04 20:30        3
    L2    Leeds  2027-01-04 18:05  Bristol  2027-01-05 00:10        2
    L3    Derby  2027-01-04 23:00  Bristol  2027-01-05 02:15        3

    JOURNEYS
    P
      2027-01-04 18:05  departed   Leeds
                        INFERRED   L1 Leeds -> Derby, 2027-01-04 18:05 to 20:30
                        INFERRED   L3 Derby -> Bristol, 2027-01-04 23:00 to 2027-01-05 02:20
      2027-01-05 02:20  arrived    Bristol

    R
      2027-01-04 18:05  departed   Leeds
                        rode       L2 Leeds -> Bristol
      2027-01-05 00:10  arrived    Bristol

    SEARCH LIST as of 2027-01-05 02:20, most overdue first
    None. A parcel is listed after 1d 0h with no scan.
    """
  with_tool(() => {
    expect run_on(scans, "--parcel P --parcel R") == printed(report)
  })
}

test "a parcel is put with its companions, or else on the earliest load" with scenarios {
  scans = scans_of("""
    A B: {to_derby("04")}, 04T15:00 Derby departed, 04T18:00 Bristol arrived
    C D E: 04T12:00 Derby departed, 04T15:00 Bristol arrived
    P: 04T10:35 Derby arrived, 05T09:00 Bristol delivered
    Q: 04T10:35 Derby seen, 05T09:00 Bristol delivered
    """)
  report = """
    7 parcels, 18 scans, 3 shared loads. Times are in UTC.

    JOURNEYS
    P
                        INFERRED   L1 Leeds -> Derby, 2027-01-04 08:00 to 10:35
      2027-01-04 10:35  arrived    Derby
                        INFERRED   L3 Derby -> Bristol, 2027-01-04 15:00 to 18:00 (other loads fit too)
      2027-01-05 09:00  delivered  Bristol

    Q
      2027-01-04 10:35  seen       Derby
                        INFERRED   L2 Derby -> Bristol, 2027-01-04 12:00 to 15:00 (other loads fit too)
      2027-01-05 09:00  delivered  Bristol
    """
  with_tool(() => {
    expect run_on(scans, "--only journeys --parcel P --parcel Q") == printed(report)
  })
}

// The truck to York leaves first, so the search comes to York before Hull.
test "of two loads that arrive at once, it's the one that the search comes to first"
    with scenarios {
  scans = scans_of("""
    A B: 04T08:00 Leeds departed, 04T10:00 York arrived
    C D: 04T08:40 Leeds departed, 04T09:40 Hull arrived
    E F: 04T11:00 Hull departed, 04T13:00 Derby arrived
    G H: 04T11:30 York departed, 04T13:00 Derby arrived
    I J: 04T14:00 Derby departed, 04T17:00 Bristol arrived
    P: 04T07:00 Leeds seen, 04T19:00 Bristol delivered
    """)
  report = """
    11 parcels, 22 scans, 5 shared loads. Times are in UTC.

    JOURNEYS
    P
      2027-01-04 07:00  seen       Leeds
                        INFERRED   L1 Leeds -> York, 2027-01-04 08:00 to 10:00 (other loads fit too)
                        INFERRED   L4 York -> Derby, 2027-01-04 11:30 to 13:00 (other loads fit too)
                        INFERRED   L5 Derby -> Bristol, 2027-01-04 14:00 to 17:00 (other loads fit too)
      2027-01-04 19:00  delivered  Bristol
    """
  with_tool(() => {
    expect run_on(scans, "--only journeys --parcel P") == printed(report)
  })
}
