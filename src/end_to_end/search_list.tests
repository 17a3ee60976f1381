// What the search list says of each parcel that has gone quiet.
import server/scenarios
import ../main { with_tool }
import ./helpers { printed, printed_part, run_on, scans_of, to_derby }

const on_the_6th = "--now 2027-01-06T12:00:00Z"
const on_the_9th = "--now 2027-01-09T12:00:00Z"
const list_of_the_6th = "SEARCH LIST as of 2027-01-06 12:00, most overdue first"
const list_of_the_9th = "SEARCH LIST as of 2027-01-09 12:00, most overdue first"

// Parcels that have moved on

const delivered_next_day =
  "A B: {to_derby("04")}, 05T08:00 Derby departed, 05T11:00 Derby delivered"

test "a parcel that left in no known load is looked for on the way out" with scenarios {
  scans = scans_of("{delivered_next_day}\nP: 05T08:00 York departed")
  with_tool(() => {
    expect run_on(scans, "--only search {on_the_9th}").stdout
      .contains("P: 3d 4h overdue, quiet\n  Look        on the way out of York\n")
  })
}

fn p_back_at_derby(last_event: Str, last_load: Str = "L1") -> Text {
  """
    P: 19h 0m overdue, quiet
      Look        at Derby
      Last scan   {last_event} Derby, 2027-01-07 17:00
      Last load   {last_load} Leeds -> Derby, which arrived 2027-01-04 10:30
      Companions  2 of 2 scanned farther along
                  2 delivered at Derby, from 2027-01-05 11:00
    """
}

test "a parcel that came back from failed deliveries is quiet" with scenarios {
  scans = scans_of("""
    {delivered_next_day}
    P: {to_derby("04")}
    P: 05T08:00 Derby departed, 05T17:00 Derby seen, 07T08:00 Derby departed, 07T17:00 Derby seen
    """)
  lead = p_back_at_derby("seen")
  with_tool(() => {
    expect run_on(scans, "--only search {on_the_9th}")
      == printed_part("3 parcels, 14 scans, 1 shared load", list_of_the_9th, lead)
  })
}

test "a parcel that came back from another depot is quiet" with scenarios {
  scans = scans_of("""
    {delivered_next_day}
    P: {to_derby("04")}, 05T09:20 Derby departed, 05T11:00 Stoke arrived
    P: 07T14:40 Stoke departed, 07T17:00 Derby arrived
    """)
  lead = p_back_at_derby("arrived")
  with_tool(() => {
    expect run_on(scans, "--only search {on_the_9th}")
      == printed_part("3 parcels, 14 scans, 1 shared load", list_of_the_9th, lead)
  })
}

test "a parcel that came back after being seen elsewhere, or delivered, is quiet" with scenarios {
  away = each("05T11:00 Stoke seen", "05T09:20 Derby delivered")
  scans = scans_of("{delivered_next_day}\nP: {to_derby("04")}, {away}, 07T17:00 Derby seen")
  lead = p_back_at_derby("seen")
  with_tool(() => {
    expect run_on(scans, "--only search {on_the_9th}")
      == printed_part("3 parcels, 12 scans, 1 shared load", list_of_the_9th, lead)
  })
}

test "a parcel that went out and came back after an inferred leg is quiet" with scenarios {
  scans = scans_of("""
    {delivered_next_day}
    P: 04T07:55 Leeds departed, 05T08:00 Derby departed, 07T17:00 Derby seen
    """)
  lead = p_back_at_derby("seen", "INFERRED L1")
  with_tool(() => {
    expect run_on(scans, "--only search {on_the_9th}")
      == printed_part("3 parcels, 11 scans, 1 shared load", list_of_the_9th, lead)
  })
}

test "a parcel that never went out is left behind, and listed above one that came back"
    with scenarios {
  scans = scans_of("""
    {delivered_next_day}
    P: {to_derby("04")}, 05T08:00 Derby departed, 07T17:00 Derby seen
    Q: {to_derby("04")}, 07T17:00 Derby seen
    R: 06T12:00 Derby seen
    """)
  leads = """
    Q: 4d 1h overdue, left behind
      Look        at Derby
      Last scan   seen Derby, 2027-01-07 17:00
      Last load   L1 Leeds -> Derby, which arrived 2027-01-04 10:30
      Companions  2 of 3 scanned farther along
                  2 delivered at Derby, from 2027-01-05 11:00

    R: 2d 0h overdue, quiet
      Look        at Derby
      Last scan   seen Derby, 2027-01-06 12:00
      Last load   none found

    P: 19h 0m overdue, quiet
      Look        at Derby
      Last scan   seen Derby, 2027-01-07 17:00
      Last load   L1 Leeds -> Derby, which arrived 2027-01-04 10:30
      Companions  2 of 3 scanned farther along
                  2 delivered at Derby, from 2027-01-05 11:00
    """
  with_tool(() => {
    expect run_on(scans, "--only search {on_the_9th}")
      == printed_part("5 parcels, 16 scans, 1 shared load", list_of_the_9th, leads)
  })
}

test "a parcel that came back in a shared load is judged by that load" with scenarios {
  scans = scans_of("""
    {delivered_next_day}
    P: {to_derby("04")}, 05T09:20 Derby departed, 05T11:00 Stoke arrived
    P C: 06T12:00 Stoke departed, 06T14:00 Derby arrived
    C: 07T11:00 Derby delivered
    """)
  lead = """
    P: 2d 1h overdue, left behind
      Look        at Derby
      Last scan   arrived Derby, 2027-01-06 14:00
      Last load   L2 Stoke -> Derby, which arrived 2027-01-06 14:00
      Companions  1 of 1 scanned farther along
                  1 delivered at Derby, from 2027-01-07 11:00
    """
  with_tool(() => {
    expect run_on(scans, "--only search {on_the_9th}")
      == printed_part("4 parcels, 17 scans, 2 shared loads", list_of_the_9th, lead)
  })
}

// Vans

fn delivered_in_stoke(day: Str) -> Text { "{day}T10:00 Stoke arrived, {day}T15:00 Stoke delivered" }

test "a parcel that may have left on a van is quiet, and its journey ends there" with scenarios {
  scans = scans_of("""
    A B: 05T08:05 Derby departed, {delivered_in_stoke("05")}
    P: {to_derby("04")}, 05T08:00 Derby departed
    V: {to_derby("04")}, 05T08:02 Derby departed, 05T11:00 Derby delivered
    """)
  lead = """
    P: 4h 0m overdue, quiet
      Look        on the way out of Derby
      Last scan   departed Derby, 2027-01-05 08:00
      Last load   L1 Leeds -> Derby, which arrived 2027-01-04 10:30
      Companions  1 of 1 scanned farther along
                  1 delivered at Derby, from 2027-01-05 11:00
      Or          it left on L2 to Stoke
    """
  journey = """
    4 parcels, 13 scans, 2 shared loads. Times are in UTC.

    JOURNEYS
    P
      2027-01-04 08:00  departed   Leeds
                        rode       L1 Leeds -> Derby
      2027-01-04 10:30  arrived    Derby
      2027-01-05 08:00  departed   Derby
    """
  with_tool(() => {
    expect run_on(scans, "--only search {on_the_6th}")
      == printed_part("4 parcels, 13 scans, 2 shared loads", list_of_the_6th, lead)
    expect run_on(scans, "--only journeys --parcel P {on_the_6th}") == printed(journey)
  })
}

test "a van counts up to a whole window away, wherever it delivers" with scenarios {
  scans = scans_of("""
    A B: 04T08:35 Derby departed, {delivered_in_stoke("04")}
    P: 04T08:30 Derby departed
    Q: 04T08:31 Derby departed
    V: 04T08:00 Derby departed, 04T11:00 Belper delivered
    """)
  leads = """
    Q: 2d 2h overdue, left behind
      Look        at Stoke, on the vehicle, or on the dock at Derby
      Last scan   departed Derby, 2027-01-04 08:31
      Last load   INFERRED L1 Derby -> Stoke, which arrived 2027-01-04 10:00
      Companions  2 of 2 scanned farther along
                  2 delivered at Stoke, from 2027-01-04 15:00

    P: 1d 3h overdue, quiet
      Look        on the way out of Derby
      Last scan   departed Derby, 2027-01-04 08:30
      Last load   none found
      Or          it left on L1 to Stoke
    """
  with_tool(() => {
    expect run_on(scans, "--only search {on_the_6th}")
      == printed_part("5 parcels, 10 scans, 1 shared load", list_of_the_6th, leads)
  })
}

test "a delivery that a load explains doesn't show a van" with scenarios {
  scans = scans_of("""
    A B: 04T08:05 Derby departed, {delivered_in_stoke("04")}
    P: 04T08:00 Derby departed
    V: 04T08:02 Derby departed, 04T16:00 Stoke delivered
    """)
  lead = """
    P: 2d 2h overdue, left behind
      Look        at Stoke, on the vehicle, or on the dock at Derby
      Last scan   departed Derby, 2027-01-04 08:00
      Last load   INFERRED L1 Derby -> Stoke, which arrived 2027-01-04 10:00
      Companions  3 of 3 scanned farther along
                  3 delivered at Stoke, from 2027-01-04 15:00
    """
  with_tool(() => {
    expect run_on(scans, "--only search {on_the_6th}")
      == printed_part("4 parcels, 9 scans, 1 shared load", list_of_the_6th, lead)
  })
}

// Legs that other loads fit too

fn delivered_in_derby(day: Str) -> Text { "{to_derby(day)}, {day}T15:00 Derby delivered" }

test "the search list names the other loads that a parcel may have left on" with scenarios {
  scans = scans_of("""
    a b: 04T08:00 Leeds departed, 04T10:00 York arrived
    c d: 04T08:10 Leeds departed, 04T11:00 Hull arrived
    e: 04T08:05 Leeds departed
    """)
  lead = """
    e: 1h 0m overdue, not scanned off its load
      Look        at York, on the vehicle, or on the dock at Leeds
      Last scan   departed Leeds, 2027-01-04 08:05
      Last load   INFERRED L1 Leeds -> York, which arrived 2027-01-04 10:00 (other loads fit too)
      Companions  0 of 2 scanned farther along
      Or          it left on L2 to Hull
    """
  with_tool(() => {
    output = run_on(scans, "--quiet-after 2h").stdout
    expect output.contains(lead) and output.contains("never scanned off (other loads fit too)")
  })
}

test "a parcel that came off one of several loads is quiet" with scenarios {
  scans = scans_of("""
    A B: {delivered_in_derby("04")}
    C D: {delivered_in_derby("05")}
    P: 04T07:00 Leeds seen, 05T11:00 Derby seen
    """)
  lead = """
    P: 1h 0m overdue, quiet
      Look        at Derby
      Last scan   seen Derby, 2027-01-05 11:00
      Last load   INFERRED L1 Leeds -> Derby, which arrived 2027-01-04 10:30 (other loads fit too)
      Companions  2 of 2 scanned farther along
                  2 delivered at Derby, from 2027-01-04 15:00
    """
  with_tool(() => {
    expect run_on(scans, "--only search {on_the_6th}")
      == printed_part("5 parcels, 14 scans, 2 shared loads", list_of_the_6th, lead)
  })
}

test "a parcel that left on one of several loads is not scanned off its load" with scenarios {
  scans = scans_of("""
    A B: 04T08:05 Derby departed, {delivered_in_stoke("04")}
    C D: 04T08:10 Derby departed, 04T11:00 York arrived, 04T16:00 York delivered
    P: 04T08:00 Derby departed
    """)
  lead = """
    P: 2d 2h overdue, not scanned off its load
      Look        at Stoke, on the vehicle, or on the dock at Derby
      Last scan   departed Derby, 2027-01-04 08:00
      Last load   INFERRED L1 Derby -> Stoke, which arrived 2027-01-04 10:00 (other loads fit too)
      Companions  2 of 2 scanned farther along
                  2 delivered at Stoke, from 2027-01-04 15:00
      Or          it left on L2 to York
    """
  with_tool(() => {
    expect run_on(scans, "--only search {on_the_6th}")
      == printed_part("5 parcels, 13 scans, 2 shared loads", list_of_the_6th, lead)
  })
}

test "a last load with rivals says so even after the parcel has moved on" with scenarios {
  scans = scans_of("""
    A B: {delivered_in_derby("04")}
    C D: {delivered_in_derby("05")}
    P: 04T07:00 Leeds seen, 05T11:00 Derby departed
    """)
  with_tool(() => {
    expect run_on(scans, "--only search {on_the_6th}").stdout
      .contains("which arrived 2027-01-04 10:30 (other loads fit too)\n")
  })
}

test "guessed companions don't make a parcel left behind" with scenarios {
  scans = scans_of("""
    A B P: {to_derby("04")}
    C D: {delivered_in_derby("05")}
    X Y Z: 04T07:00 Leeds seen, 05T15:00 Derby delivered
    """)
  lead = """
    P: 1d 1h overdue, quiet
      Look        at Derby
      Last scan   arrived Derby, 2027-01-04 10:30
      Last load   L1 Leeds -> Derby, which arrived 2027-01-04 10:30
      Companions  0 of 2 scanned farther along
    """
  with_tool(() => {
    expect run_on(scans, "--only search --parcel P {on_the_6th}")
      == printed_part("8 parcels, 18 scans, 2 shared loads", list_of_the_6th, lead)
  })
}

test "guessed companions don't hide a parcel that's left behind" with scenarios {
  scans = scans_of("""
    A B: {delivered_in_derby("04")}
    C D: {to_derby("06")}
    P: {to_derby("04")}
    X Y Z: 04T07:00 Leeds seen, 06T11:00 Derby seen
    """)
  lead = """
    P: 1d 21h overdue, left behind
      Look        at Derby
      Last scan   arrived Derby, 2027-01-04 10:30
      Last load   L1 Leeds -> Derby, which arrived 2027-01-04 10:30
      Companions  2 of 2 scanned farther along
                  2 delivered at Derby, from 2027-01-04 15:00
    """
  with_tool(() => {
    expect run_on(scans, "--only search {on_the_6th}")
      == printed_part("8 parcels, 18 scans, 2 shared loads", list_of_the_6th, lead)
  })
}

// The lines on companions

test "two lines that tie are in order of their first companions' ids" with scenarios {
  scans = scans_of("""
    A B C D P: {to_derby("04")}
    A: 04T17:00 Stoke delivered
    B C: 04T15:00 Stoke seen, 05T12:00 Stoke delivered
    D: 04T15:00 Stoke delivered
    E F G H Q: 04T09:00 York departed, 04T11:00 Hull arrived
    E: 04T18:00 Goole seen, 05T12:00 Goole delivered
    F G: 04T16:00 Goole delivered
    H: 04T16:00 Goole seen, 05T12:00 Goole delivered
    """)
  report = """
    10 parcels, 32 scans, 2 shared loads. Times are in UTC.

    SEARCH LIST as of 2027-01-05 12:00, most overdue first
    P: 21h 0m overdue, left behind
      Look        at Derby
      Last scan   arrived Derby, 2027-01-04 10:30
      Last load   L1 Leeds -> Derby, which arrived 2027-01-04 10:30
      Companions  4 of 4 scanned farther along
                  2 delivered at Stoke, from 2027-01-04 15:00
                  2 next appeared at Stoke, from 2027-01-04 15:00

    Q: 20h 0m overdue, left behind
      Look        at Hull
      Last scan   arrived Hull, 2027-01-04 11:00
      Last load   L2 York -> Hull, which arrived 2027-01-04 11:00
      Companions  4 of 4 scanned farther along
                  2 next appeared at Goole, from 2027-01-04 16:00
                  2 delivered at Goole, from 2027-01-04 16:00
    """
  with_tool(() => { expect run_on(scans, "--only search") == printed(report) })
}
