// A `seen` scan beside a departure or an arrival counts as one.
import random
import server/scenarios
import ../main { with_tool }
import ../scans { Event }
import ./helpers { log_of, printed, run_on, scans_of }

test "parcels that are seen at the gate just before they arrive rode together" with scenarios {
  scans = scans_of("P1 P2 P3: 04T08:00 Leeds departed, 04T10:29 Derby seen, 04T10:30 Derby arrived")
  report = """
    3 parcels, 9 scans, 1 shared load. Times are in UTC.

    LOADS
    Load  From   Left              To     Arrived           Scanned
    L1    Leeds  2027-01-04 08:00  Derby  2027-01-04 10:29        3

    JOURNEYS
    P1
      2027-01-04 08:00  departed   Leeds
                        rode       L1 Leeds -> Derby
      2027-01-04 10:29  seen       Derby
      2027-01-04 10:30  arrived    Derby

    P2
      2027-01-04 08:00  departed   Leeds
                        rode       L1 Leeds -> Derby
      2027-01-04 10:29  seen       Derby
      2027-01-04 10:30  arrived    Derby

    P3
      2027-01-04 08:00  departed   Leeds
                        rode       L1 Leeds -> Derby
      2027-01-04 10:29  seen       Derby
      2027-01-04 10:30  arrived    Derby

    SEARCH LIST as of 2027-01-04 10:30, most overdue first
    None. A parcel is listed after 1d 0h with no scan.
    """
  with_tool(() => { expect run_on(scans) == printed(report) })
}

// P1 and P2 ride from Leeds to Derby and on to Bristol, as in the example.
const two_to_bristol = """
  P1: 04T08:00 Leeds departed, 04T10:30 Derby arrived, 04T14:00 Derby departed
  P1: 04T17:15 Bristol arrived, 05T11:00 Bristol delivered
  P2: 04T08:04 Leeds departed, 04T10:32 Derby arrived, 04T14:05 Derby departed
  P2: 04T17:18 Bristol arrived, 05T13:40 Bristol delivered
  """

test "a parcel that's seen just after departing is looked for where its truck went" with scenarios {
  scans = scans_of("""
    {two_to_bristol}
    P4: 04T08:07 Leeds departed, 04T10:29 Derby seen, 04T10:36 Derby arrived
    P5: 04T08:10 Leeds departed, 04T08:11 Leeds seen
    """)
  log = log_of("P5: 05T12:40 Leeds missing")
  report = """
    4 parcels, 15 scans, 2 shared loads. Times are in UTC.

    LOADS
    Load  From   Left              To     Arrived           Scanned
    L1    Leeds  2027-01-04 08:07  Derby  2027-01-04 10:29        3

    JOURNEYS
    P4
      2027-01-04 08:07  departed   Leeds
                        rode       L1 Leeds -> Derby
      2027-01-04 10:29  seen       Derby
      2027-01-04 10:36  arrived    Derby

    P5
      2027-01-04 08:10  departed   Leeds
      2027-01-04 08:11  seen       Leeds
                        INFERRED   L1 Leeds -> Derby, 2027-01-04 08:11 to 10:29, but never scanned off

    SEARCH LIST as of 2027-01-05 13:40, most overdue first
    P5: 1d 3h overdue, left behind
      Look        at Derby, on the vehicle, or on the dock at Leeds
      Last scan   seen Leeds, 2027-01-04 08:11
      Last load   INFERRED L1 Leeds -> Derby, which arrived 2027-01-04 10:29
      Companions  2 of 3 scanned farther along
                  2 next appeared at Bristol, from 2027-01-04 17:15

    P4: 20h 22m overdue, left behind
      Look        at Derby
      Last scan   arrived Derby, 2027-01-04 10:36
      Last load   L1 Leeds -> Derby, which arrived 2027-01-04 10:29
      Companions  2 of 3 scanned farther along
                  2 next appeared at Bristol, from 2027-01-04 17:15

    SEARCH SHEETS as of 2027-01-05 13:40
    Look at Derby: 2 parcels
      P5: 1d 3h overdue, left behind; seen Leeds, 2027-01-04 08:11; not at Leeds
      P4: 20h 22m overdue, left behind; arrived Derby, 2027-01-04 10:36
    """
  with_tool(() => {
    expect run_on(scans, "--parcel P4 --parcel P5", log) == printed(report)
  })
}

test "a gate scan is within --window of the real scan, and at the same place" with scenarios {
  scans = scans_of("""
    A: 04T08:00 Leeds departed, 04T08:10 Leeds seen, 04T10:20 Derby seen, 04T10:30 Derby arrived
    B: 04T08:01 Leeds departed, 04T08:05 Leeds seen, 04T08:11 Leeds seen, 04T10:21 Derby arrived
    C: 04T08:01 Leeds departed, 04T08:07 Leeds seen, 04T08:12 Leeds seen, 04T10:22 Derby arrived
    D: 04T08:08 Leeds departed, 04T10:19 Derby seen, 04T10:25 Derby seen, 04T10:30 Derby arrived
    E: 04T08:08 Leeds departed, 04T10:18 Belper seen, 04T10:23 Derby arrived
    """)
  report = """
    5 parcels, 19 scans, 1 shared load. Times are in UTC.

    LOADS
    Load  From   Left              To     Arrived           Scanned
    L1    Leeds  2027-01-04 08:11  Derby  2027-01-04 10:20        2

    JOURNEYS
    A
      2027-01-04 08:00  departed   Leeds
      2027-01-04 08:10  seen       Leeds
                        rode       L1 Leeds -> Derby
      2027-01-04 10:20  seen       Derby
      2027-01-04 10:30  arrived    Derby

    B
      2027-01-04 08:01  departed   Leeds
      2027-01-04 08:05  seen       Leeds
      2027-01-04 08:11  seen       Leeds
                        rode       L1 Leeds -> Derby
      2027-01-04 10:21  arrived    Derby

    C
      2027-01-04 08:01  departed   Leeds
      2027-01-04 08:07  seen       Leeds
      2027-01-04 08:12  seen       Leeds
                        gap        Leeds -> Derby, which no load explains
      2027-01-04 10:22  arrived    Derby

    D
      2027-01-04 08:08  departed   Leeds
                        gap        Leeds -> Derby, which no load explains
      2027-01-04 10:19  seen       Derby
      2027-01-04 10:25  seen       Derby
      2027-01-04 10:30  arrived    Derby

    E
      2027-01-04 08:08  departed   Leeds
                        gap        Leeds -> Belper, which no load explains
      2027-01-04 10:18  seen       Belper
                        gap        Belper -> Derby, which no load explains
      2027-01-04 10:23  arrived    Derby

    SEARCH LIST as of 2027-01-04 10:30, most overdue first
    None. A parcel is listed after 1d 0h with no scan.
    """
  with_tool(() => { expect run_on(scans, "--window 10m") == printed(report) })
}

test "a gate scan shows a van, and can leave with one" with scenarios {
  scans = scans_of("""
    {two_to_bristol}
    V: 04T08:06 Leeds departed, 04T08:08 Leeds seen, 04T09:20 Otley delivered
    X: 04T08:07 Leeds departed, 04T08:09 Leeds seen
    """)
  report = """
    4 parcels, 15 scans, 2 shared loads. Times are in UTC.

    LOADS
    None.

    JOURNEYS
    V
      2027-01-04 08:06  departed   Leeds
      2027-01-04 08:08  seen       Leeds
                        moved      Leeds -> Otley, in no shared load
      2027-01-04 09:20  delivered  Otley

    X
      2027-01-04 08:07  departed   Leeds
      2027-01-04 08:09  seen       Leeds

    SEARCH LIST as of 2027-01-05 13:40, most overdue first
    X: 5h 31m overdue, quiet
      Look        on the way out of Leeds
      Last scan   seen Leeds, 2027-01-04 08:09
      Last load   none found
      Or          it left on L1 to Derby
    """
  with_tool(() => {
    expect run_on(scans, "--parcel V --parcel X") == printed(report)
  })
}

test "a parcel that's seen more than a window after departing is still there" with scenarios {
  scans = scans_of("""
    {two_to_bristol}
    P5: 04T07:50 Leeds departed, 04T08:20 Leeds seen
    P6: 04T07:50 Leeds departed, 04T08:21 Leeds seen
    """)
  report = """
    4 parcels, 14 scans, 2 shared loads. Times are in UTC.

    SEARCH LIST as of 2027-01-05 13:40, most overdue first
    P5: 1d 3h overdue, left behind
      Look        at Derby, on the vehicle, or on the dock at Leeds
      Last scan   seen Leeds, 2027-01-04 08:20
      Last load   INFERRED L1 Leeds -> Derby, which arrived 2027-01-04 10:30
      Companions  2 of 2 scanned farther along
                  2 next appeared at Bristol, from 2027-01-04 17:15

    P6: 5h 19m overdue, quiet
      Look        at Leeds
      Last scan   seen Leeds, 2027-01-04 08:21
      Last load   none found
    """
  with_tool(() => { expect run_on(scans, "--only search") == printed(report) })
}

// A scan whose time is in minutes from the start of the 4th.
data Logged { at: Int, place: Text, event: Event }

// A parcel goes some way along X, Y, Z and W, and is often seen near a dock's door. It has no two
// scans in one minute, so its scans keep their order whatever their events are.
fn draw_scans(edit rng: random.Rng) -> List<Logged> {
  places = ["X", "Y", "Z", "W"]
  var drawn = List<Logged>()
  for stop in rng.below(2)..2 + rng.below(3) {
    for (event, start) in [(Event.arrived, 400 * stop), (Event.departed, 400 * stop + 200)] {
      at = start + rng.below(10)
      if rng.below(6) > 0 { drawn.push(Logged { at, place: places[stop], event }) }
      for _ in 0..rng.below(3) {
        drawn.push(Logged {
          at: at + 5 * (rng.below(15) - 7),
          place: places[if rng.below(8) == 0 { rng.below(4) } else { stop }],
          event: if rng.below(8) == 0 { Event.all[rng.below(4)] } else { :seen },
        })
      }
    }
  }

  drawn.sort_by(scan => scan.at)
  drawn.dedup_by(scan => scan.at)
  drawn.truncate(drawn.size - rng.below(1 + drawn.size / 2))
  drawn
}

// The scans with each gate scan given its event, by the README's rule and a window of 30 minutes.
fn as_if(logged: [Logged]) -> List<Logged> {
  var changed = copy logged
  for last in 0..logged.size {
    for first in 0..last {
      run = logged[first..last + 1]
      is_near = run.all(scan => scan.place == run[0].place and scan.at - run[0].at <= 30)
      if not is_near or run.count(scan => scan.event != :seen) != 1 { continue }
      if logged[first].event == :departed { changed[last].event = :departed }
      if logged[last].event == :arrived { changed[first].event = :arrived }
    }
  }

  changed
}

fn time_of(minutes: Int) -> Text {
  total = 4 * 24 * 60 + minutes
  "{(total / 60 / 24).zero_pad(2)}T{(total / 60 % 24).zero_pad(2)}:{(total % 60).zero_pad(2)}"
}

fn lines_of(parcels: [List<Logged>]) -> Text {
  var lines = ""
  for id, logged in parcels {
    for scan in logged {
      lines += "p{id}: {time_of(scan.at)} {scan.place} {scan.event.name}\n"
    }
  }

  lines
}

fn without_events(report: Str) -> List<List<Text>> {
  report.lines()
    .map(line => line.words().filter(word => Event.from_name(word) is none).map(word => Text(word)))
}

test "the report is as if each gate scan had its event, but shows it as seen" (seed: u32)
    with scenarios {
  var rng = random.new(seed)

  // A gate scan that's rewritten in the file would be real, and could make a gate scan of another.
  parcels = List
    .filled_by(10, _ => draw_scans(edit rng))
    .filter(logged => as_if(as_if(logged)) == as_if(logged))
  options = "--now 2027-01-06T18:40:00Z"
  log = log_of("{time_of(rng.below(1600))} Y swept")
  with_tool(() => {
    report = run_on(scans_of(lines_of(parcels)), options, log).stdout
    rewritten =
      run_on(scans_of(lines_of(parcels.map(logged => as_if(logged)))), options, log).stdout
    expect without_events(report) == without_events(rewritten)

    // A parcel's last scan is shown again on the search list and on its sheet.
    shown = parcels.join([])
      + parcels
        .filter_map(logged => logged.last())
        .filter(last => last.event != :delivered)
        .flat_map(last => List.filled(2, last))
    expect report.count(" seen ") == shown.count(scan => scan.event == :seen)
  })
}
