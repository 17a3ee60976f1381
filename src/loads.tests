import ./samples { Sketch, Trip, minute, parcels_from, parcels_of, slow_docks }

fn outline(text: Str) -> List<Text> {
  parcels = parcels_from(text)
  discover(parcels, 30m).map(load => {
    ids = load.witnesses.map(position => parcels[position].id).sorted().join(" ")
    "{load.from}-{load.to} {ids}"
  })
}

test "a load takes two parcels with both ends in common" {
  text = """
    a: departed X 0, arrived Y 200
    b: departed X 30, arrived Y 230
    elsewhere: departed X 10, arrived Z 200
    slower: departed X 10, arrived Y 300
    later: departed X 100, arrived Y 210
    unscanned: seen X 10, arrived Y 210
    """
  expect outline(text) == ["X-Y a b"]
  [load] = discover(parcels_from(text), 30m) else panic("there's one load")
  expect load.left() == minute(30) and load.arrived() == minute(200)
}

test "a minute past the window is too far apart, at either end" {
  other = each("departed X 31, arrived Y 200", "departed X 0, arrived Y 231")
  expect outline("a: departed X 0, arrived Y 200\nb: {other}").is_empty()
}

test "a parcel that left after another had arrived wasn't with it" {
  expect outline("a: departed X 0, arrived Y 5\nb: departed X 5, arrived Y 10").is_empty()
}

test "an early straggler doesn't cut a load in two" {
  text = """
    early: departed X 0, arrived Y 200
    a b: departed X 25, arrived Y 225
    c d: departed X 35, arrived Y 235
    """
  expect outline(text) == ["X-Y a b c d"]
}

test "two parcels that a cut leaves alone are still a load" {
  // The longest pause is after a leaves, but b and c arrived too far apart to be together.
  text = """
    a: departed X 0, arrived Y 220
    b: departed X 25, arrived Y 200
    c: departed X 26, arrived Y 240
    """
  expect outline(text) == ["X-Y a b"]
}

test "trucks that were loaded at the same time are told apart by their arrivals" {
  text = """
    a: departed X 0, arrived Y 200
    b: departed X 25, arrived Y 201
    c: departed X 20, arrived Y 300
    d: departed X 40, arrived Y 301
    """
  expect outline(text) == ["X-Y a b", "X-Y c d"]
}

test "loads are in the order that they left, then arrived, and then by their places" {
  text = """
    a b: departed X 10, arrived Z 100
    c d: departed X 10, arrived Y 100
    e f: departed W 10, arrived Z 100
    g h: departed Y 10, arrived X 90
    i j: departed Z 0, arrived X 500
    """
  expect outline(text) == ["Z-X i j", "Y-X g h", "W-Z e f", "X-Y c d", "X-Z a b"]
}

test "of any two parcels that left and arrived together, at least one is in a load" (seed: u32) {
  parcels = slow_docks(seed)
  loads = discover(parcels, 30m)
  var alone = List<Parcel>()
  for position, parcel in parcels {
    rides = loads.count(load => load.witnesses.has(position))
    expect rides <= 1
    if rides == 0 { alone.push(parcel) }
  }

  for i, parcel in alone {
    for other in alone[..i] {
      expect not [0, 1].all(end => {
        parcel.scans[end].place == other.scans[end].place
          and -30m <= parcel.scans[end].time - other.scans[end].time <= 30m
      })
    }
  }
}

test "a load's witnesses all left together and arrived together" (
  trips: List<Trip>,
  sketches: List<Sketch>,
) {
  parcels = parcels_of(trips, sketches)
  for load in discover(parcels, 30m) {
    expect load.witnesses.size >= 2 and load.from != load.to and load.left() < load.arrived()
    expect load.departure.last - load.departure.first <= 30m
    expect load.arrival.last - load.arrival.first <= 30m
    for witness in load.witnesses {
      expect parcels[witness].scans.any(scan => {
        scan.event == :departed
          and scan.place == load.from
          and load.departure.first <= scan.time <= load.departure.last
      })

      expect parcels[witness].scans.any(scan => {
        scan.event == :arrived
          and scan.place == load.to
          and load.arrival.first <= scan.time <= load.arrival.last
      })
    }
  }
}
