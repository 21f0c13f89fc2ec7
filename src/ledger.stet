// Every original and every return that has been taken in, by trace number.
import bytes { Bytes }
import ./entries { Entry, Original, Return, Standing, Trace }

pub type Ledger { pub readonly entries: Map<Trace, Entry> = Map() }
  claim every trace, entry in @entries { entry.trace == trace }

  // Whatever comes, and in whatever order, no return is lost and no match is changed.
  claim every method {
    every trace, earlier in old @entries { @entries.get(trace) is some(now) and now.keeps(earlier) }
  }

pub Ledger is Bytes

pub fn Ledger.new() -> Ledger { Ledger {} }

// `accepted` has the standing of each return that was being held for this original.
pub type Admission = accepted(List<Standing>) | trace_taken

pub fn Ledger.add_original(edit self, original: Original) -> Admission {
  claim (result is :accepted(_)) == ((old @entries).get(original.trace)?.original is none)
  claim if result is :accepted(_) { @entries.get(original.trace)?.original == original }

  edit entry = @entries.get_or_insert_by(original.trace, () => Entry.new(original.trace))
  if not entry.add_original(original) { return :trace_taken }
  :accepted(List.filled_by(entry.returns.size, at => entry.standing(at)))
}

pub fn Ledger.add_return(edit self, item: Return) -> Standing {
  // It's added even if it's just like the one before.
  spec earlier = (old @entries).get(item.trace)?.returns else []
  claim @entries.get(item.trace) is some(entry) and entry.returns == earlier + [item]

  edit entry = @entries.get_or_insert_by(item.trace, () => Entry.new(item.trace))
  entry.add_return(item)
}
