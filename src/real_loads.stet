// Keeps the loads that really ran, and drops the false ones that missed scans seem to reveal.
import ./choice { Company }
import ./loads { Window }
import ./network { Network }
import ./routes
import ./scans { Parcel, Scan }

pub fn build_network(parcels: [Parcel], window: Window) -> Network {
  claim result.window == window
  claim every load in result.loads { load.is_revealed_by(parcels, window) }

  draft = Network(loads.discover(parcels, window), window)
  dropped = false_loads(parcels, draft)
  kept = List.filled_by(draft.loads.size, id => id).filter(id => not dropped.has(id))
  Network(kept.map(id => copy draft.loads[id]), window)
}

// Two parcels that both missed their scans at a hub look like a direct load past it. Such a load
// leaves with one bigger load and arrives with another that connects to it, and so does each of its
// parcels. The biggest are judged first, so that no parcel is left to a load that's dropped too.
fn false_loads(parcels: [Parcel], network: Network) -> Set<Int> {
  sizes = network.loads.map(load => load.witnesses.size)
  trips = trips_by_load(parcels, network)
  var found = Set<Int>()
  for id in List.filled_by(sizes.size, id => id).sorted_by(id => -sizes[id]) {
    is_explained = trips[id].all(((start, end)) => {
      legs = routes.between(network, start, end, Company {}, other => {
        sizes[other] <= sizes[id] or found.has(other)
      })

      not legs.is_empty()
    })

    if is_explained { found.add(id) }
  }

  found
}

// For each load, the two ends of its own trip, and then those of each witness's.
fn trips_by_load(parcels: [Parcel], network: Network) -> List<List<(Scan, Scan)>> {
  var trips = network.loads.map(load => {
    start = Scan { time: load.left(), place: load.from, event: :departed }
    end = Scan { time: load.arrived(), place: load.to, event: :arrived }
    List.filled(1, (start, end))
  })

  for position, parcel in parcels {
    for i in 1..parcel.scans.size {
      start = parcel.scans[i - 1]
      end = parcel.scans[i]
      if network.witnessed(position, start, end) is some(id) { trips[id].push((start, end)) }
    }
  }

  trips
}
