import ./samples { minute }

type Witness = Int where 0 <= it <= 9

test "the witnesses that two loads share are counted rightly, for big loads and small" (
  aboard: List<List<Witness>>,
) {
  loads = aboard.map(witnesses => Load {
    from: "X",
    to: "Y",
    departure: Span { first: minute(0), last: minute(0) },
    arrival: Span { first: minute(9), last: minute(9) },
    witnesses: Set.of(witnesses.map(witness => Int(witness))),
  })

  network = Network(loads, 30m)
  for a, first in loads {
    for b, second in loads {
      expect network.shared_witnesses(a, b) == first.witnesses.intersection(second.witnesses).size
    }
  }
}
