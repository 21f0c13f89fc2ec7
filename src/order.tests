test "a round collects its batches and returns together, and then its decisions" {
  expect kinds_by_turn() == [[:batches, :returns], [:decisions]]
}

// The clock shows one of three seconds, so it often stands still or goes back.
data Arrival { kind: Kind, second: Second }
type Second = Int where 0 <= it <= 2

test "whatever the clock does, only a batch and a return file can change places" (
  arrivals: List<Arrival>,
) {
  var files = List<Collected>(), latest = Map<Kind, Stamp>()
  for number, arrival in arrivals {
    now = Stamp.at(Moment.from_seconds(arrival.second))
    stamp = next_stamp(arrival.kind, now, latest.map((kind, highest) => (kind, highest)))
    latest[arrival.kind] = stamp
    files.push(Collected { kind: arrival.kind, name: stamp.before("{number}") })
  }

  in_order = sorted(files.reversed())
  for kind in [Kind.batches, :returns] {
    expect in_order.filter(file => file.kind != kind) == files.filter(file => file.kind != kind)
  }

  for group in groups(in_order) {
    expect group.all(file => file.kind is :decisions)
      or group.all(file => file.kind is not :decisions)
  }
}
