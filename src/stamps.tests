test "a name has the time to the second, and then any serial number" {
  stamp = Stamp.at(time.parse("2027-01-04T09:00:00.250Z") else panic("it's a time"))
  expect stamp.before("bank.csv") == "20270104T090000Z-bank.csv"
  expect stamp.next().before("bank.csv") == "20270104T090000Z000001-bank.csv"
}

test "a stamp reads back, whatever name it's put before" (seconds: u32, serial: u32, name: Text) {
  stamp = Stamp { ..Stamp.at(Moment.from_seconds(seconds)), serial }
  expect Stamp.on(stamp.before(name)) == stamp
}

test "stamps are in order of time and then of serial number, after a name that has none" {
  stamps = [
    "Z-bank.csv",
    "20270104T090000Z-bank.csv",
    "20270104T090000Z999999-bank.csv",
    "20270104T090000Z1000000-bank.csv",
    "20270104T090001Z-bank.csv",
  ].map(Stamp.on)

  for at in 1..stamps.size { expect stamps[at - 1] < stamps[at] }
}
