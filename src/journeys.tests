import ./loads
import ./samples { minute, parcels_from }

// The legs of the parcel called p, with their times in minutes.
fn legs_of_p(text: Str) -> List<Text> {
  parcels = parcels_from(text)
  journeys = rebuild_all(parcels, Network(loads.discover(parcels, 30m), 30m))
  journey = journeys.first_where(journey => journey.parcel.id == "p") else panic("there's a p")
  journey.timeline.legs().map(leg => {
    "{leg.from} {(leg.left - minute(0)) / 1m} {leg.to} {(leg.arrived - minute(0)) / 1m} {leg.basis.name}"
  })
}

test "a leg that's scanned at both ends has the parcel's own times" {
  text = """
    a: departed X 0, arrived Y 100
    p: departed X 5, arrived Y 110, departed Y 200, arrived Z 300
    """
  expect legs_of_p(text) == ["X 5 Y 110 scanned"]
}

test "a parcel's lone trip isn't mistaken for its next one on the same lane" {
  text = """
    a: departed X 20, arrived Y 25
    p: departed X 0, arrived Y 5, departed X 20, arrived Y 25
    """
  expect legs_of_p(text) == ["X 20 Y 25 scanned"]
}
