// The order that files go in. A decisions file has to be judged against just the files that were
// collected before it, even after a stop or in a recovery. So all that decides the order is in the
// files' names and kinds:
//
// 1. A round collects the kinds by turn, and each kind by name (`kinds_by_turn`).
// 2. Each file gets a stamp that puts it after those that were collected before (`next_stamp`).
// 3. The files in working/ are sorted by stamp, and then by turn (`sorted`).
// 4. Neighbors with the same turn are taken in together, with a stream for each kind (`groups`).
import ./formats { Kind }
import ./stamps { Stamp }

// Batches and returns share a turn, since their order makes no difference. Decisions come after
// them, so that they're judged against all that has arrived.
table turn(kind: Kind) -> Int {
  :batches or :returns => 1
  :decisions           => 2
}

// A file in working/, whose name has its stamp.
pub data Collected { kind: Kind, name: Text }

// The kinds in one list may be collected at the same time. Those in the next have to wait for them,
// since the round may be cut short.
pub fn kinds_by_turn() -> List<List<Kind>> {
  Kind.all.sorted_by(turn).chunks_by(turn).map(kinds => copy kinds)
}

// The stamp for a file of this kind, even if the clock hasn't moved on or has gone back. `latest`
// has the highest stamp so far of each kind that has any.
pub fn next_stamp(kind: Kind, now: Stamp, latest: [(Kind, Stamp)]) -> Stamp {
  var stamp = copy now
  for (other, highest) in latest {
    // Sharing another kind's stamp is safe, unless `sorted` would then put this file ahead of it.
    may_be_shared = other != kind and turn(other) <= turn(kind)
    earliest = if may_be_shared { highest } else { highest.next() }
    if earliest > stamp { stamp = earliest }
  }

  stamp
}

// Files that tie stay in the order that they're given.
pub fn sorted(files: [Collected]) -> List<Collected> {
  files.sorted_by(file => (Stamp.on(file.name), turn(file.kind)))
}

// Splits sorted files into groups, each of which has to be in before the next begins.
pub fn groups(files: [Collected]) -> List<[Collected]> { files.chunks_by(file => turn(file.kind)) }
