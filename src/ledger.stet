// Every original and every return that has been taken in, by trace number.
import bytes { Bytes }
import ./entries { Entry, Original, Return, Standing, Trace }

pub type Ledger { pub readonly entries: Map<Trace, Entry> = Map() }
  claim every trace, entry in @entries { entry.trace == trace }

  // Whatever comes, and in whatever order, no return or original is lost, and no match is changed.
  claim every method {
    every trace, earlier in old @entries { @entries.get(trace) is some(now) and now.keeps(earlier) }
  }

pub Ledger is Bytes

pub fn Ledger.new() -> Ledger { Ledger {} }

pub spec fn Ledger.originals(self, trace: Trace) -> [Original] {
  if @entries.get(trace) is some(entry) { entry.originals() } else { [] }
}

pub spec fn Ledger.returns(self, trace: Trace) -> [Return] {
  if @entries.get(trace) is some(entry) { entry.returns } else { [] }
}

pub spec fn Ledger.differs_only_at(self, earlier: Ledger, trace: Trace) -> Bool {
  every other: Trace {
    other == trace or @entries.get(other) == earlier.entries.get(other)
  }
}

// `accepted` has the standing of each return that was being held for this original.
pub type Admission = accepted(List<Standing>) | trace_taken

pub fn Ledger.add_original(edit self, original: Original) -> Admission {
  claim (result is :accepted(_)) == ((old @entries).get(original.trace)?.original is none)
  claim if result is :accepted(_) { @entries.get(original.trace)?.original == original }

  // It's recorded once, even if it's refused, and nothing else is.
  claim @originals(original.trace) == (old self).originals(original.trace) + [original]
  claim @returns(original.trace) == (old self).returns(original.trace)
  claim @differs_only_at(old self, original.trace)

  edit entry = @entries.get_or_insert_by(original.trace, () => Entry.new(original.trace))
  if not entry.add_original(original) { return :trace_taken }
  :accepted(List.filled_by(entry.returns.size, at => entry.standing(at)))
}

pub fn Ledger.add_return(edit self, item: Return) -> Standing {
  // It's added even if it's just like the one before, and nothing else is.
  claim @returns(item.trace) == (old self).returns(item.trace) + [item]
  claim @originals(item.trace) == (old self).originals(item.trace)
  claim @differs_only_at(old self, item.trace)

  edit entry = @entries.get_or_insert_by(item.trace, () => Entry.new(item.trace))
  entry.add_return(item)
}
