// Rebuilds each parcel's journey from its scans and the loads.
import ./network { Network }
import ./scans { Parcel }
import ./timeline { Leg, Timeline }

pub data Journey { parcel: Parcel, timeline: Timeline }

pub fn rebuild_all(parcels: [Parcel], network: Network) -> List<Journey> {
  List.filled_by(parcels.size, position => {
    Journey { parcel: parcels[position], timeline: rebuild(parcels[position], position, network) }
  })
}

fn rebuild(parcel: Parcel, position: Int, network: Network) -> Timeline {
  var timeline = Timeline()
  timeline.add(:scan(parcel.scans[0]))
  for i in 1..parcel.scans.size {
    start = parcel.scans[i - 1]
    end = parcel.scans[i]
    if network.witnessed(position, start, end) is some(load) {
      timeline.add(:leg(Leg {
        load,
        from: start.place,
        to: end.place,
        left: start.time,
        arrived: end.time,
        basis: :scanned,
      }))
    }

    timeline.add(:scan(end))
  }

  timeline
}
