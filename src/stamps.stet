// The stamp that goes before a file's name when it's collected. It keeps names apart, since a
// sender may use the same one every day. It's also the only record of the order that files go in,
// so a recovery has to be able to read the stamps that every earlier version wrote.
//
//     20270104T090000Z-bank.csv        was collected on 4 January 2027, at 09:00:00 UTC
//     20270104T090000Z000001-bank.csv  came after it, though the time is the same
import time

// Most disks allow a name 255 bytes, and the stamp takes some of them.
const max_name_bytes = 200

// A time to the second, as `time.format` begins it, and as a stamp has it before the Z.
const formatted_bytes = "2027-01-04T09:00:00".size
const compact_bytes = "20270104T090000".size

const serial_digits = 6

// `serial` tells apart the stamps of one second, and is left out of a name if it's 0.
pub type Stamp { second: Text, serial: Int = 0 }

pub Stamp is Ordered

pub fn Stamp.at(moment: Moment) -> Stamp {
  compact = time.format(moment).first_bytes(formatted_bytes).replace(":", "").replace("-", "")
  Stamp { second: "{compact}Z" }
}

// The stamp that a name begins with. A name that has none counts as earlier than any that has.
pub fn Stamp.on(name: Str) -> Stamp {
  (compact, rest) = name.cut('Z')
  if compact.size != compact_bytes or compact.replace("T", "").parse_digits(10) is none {
    return Stamp { second: "" }
  }

  Stamp { second: "{compact}Z", serial: rest?.cut('-').0.parse_digits(10) else 0 }
}

// The earliest stamp that's later than this one.
pub fn Stamp.next(self) -> Stamp { Stamp { ..self, serial: @serial + 1 } }

// The name with this stamp before it.
pub fn Stamp.before(self, name: Str) -> Text {
  serial = if @serial == 0 { "" } else { @serial.zero_pad(serial_digits) }
  "{@second}{serial}-{name.first_bytes(max_name_bytes)}"
}
