// Recovering a ledger from the files in done/.
import io
import random
import server/scenarios { remove_file, write_file }
import ../formats { Kind }
import ../main { with_empty_disk }
import ./helpers {
  Layout, Sample, after_retry, cells_of, log_of, on_host, outcomes, retry, rulings, run_once,
  saved_ledger, send, sheet, shown, with_files, work,
}

// Follows the steps in README.md.
fn recover(backup: List<u8>?) {
  on_host(() => {
    for kind in Kind.all {
      for name in io.list_names("drop/done/{kind.name}") {
        io.rename("drop/done/{kind.name}/{name}", "drop/working/{kind.name}/{name}")
      }
    }
  })

  if backup is some(saved) { write_file("drop/ledger", saved) } else { remove_file("drop/ledger") }
  remove_file("drop/tally")
  expect run_once(settle: 1ms).exit_code == 0
}

test "an old or missing ledger is brought up to date from done/, as README.md says" with scenarios {
  with_files(() => {
    _ = run_once()
    backup = saved_ledger()
    write_file("drop/batches/tuesday.csv", retry)
    _ = run_once()
    recover(each<List<u8>?>(none, backup))
    expect work() == after_retry
  })
}

test "a lost ledger's decisions are made again from done/, as README.md says" with scenarios {
  with_files(() => {
    send(:decisions, "a.csv", rulings)
    _ = run_once()
    send(:returns, "later.csv", ["2,20.00,R02"])  // This brings a closed line back.
    _ = run_once()
    before = work()
    expect before.has("final_failure gas 2 0")

    recover(none)
    expect work() == before
  })
}

test "a batch that waited while the ledger was damaged doesn't take a recovered match"
    with scenarios {
  with_files(() => {
    _ = run_once()
    backup = saved_ledger()
    send(:batch, "2027-01-07.csv", ["101,25.00,inv-1"])
    send(:returns, "bank.csv", ["101,25.00,R02"])
    _ = run_once()
    write_file("drop/ledger", "nonsense")
    send(:batch, "2027-01-08.csv", ["101,25.00,inv-2"])
    expect run_once().exit_code == 1

    recover(backup)
    expect work().filter(line => line.contains("inv-"))
      == ["refused inv-2 101", "final_failure inv-1 101 0"]
  })
}

test "a return that waited while the ledger was damaged isn't hidden by a recovered decision"
    with scenarios {
  with_files(() => {
    _ = run_once()
    backup = saved_ledger()
    send(:decisions, "a.csv", rulings)
    _ = run_once()
    write_file("drop/ledger", "nonsense")
    send(:returns, "later.csv", ["2,20.00,R10"])
    expect run_once().exit_code == 1

    recover(backup)
    expect work() == ["unmatched gas 2", "final_failure gas 2 0", "presented_again rent 1 0"]
    expect outcomes() == List.filled(3, "applied")
  })
}

// A few files that compete for three trace numbers. The decisions are about the folder's worklist.
fn draw_files(edit rng: random.Rng, folder: Str) -> List<Sample> {
  var files = Map<(Layout, Text), Sample>()
  for _ in 0..=rng.below(3) {
    layout = [Layout.batch, :returns, :commented_decisions][rng.below(3)]
    (name, trace) = ("{rng.below(3)}", rng.below(3))
    rows: List<Text> = match layout.inbox {
      :batches => ["{trace},5,inv-{rng.below(3)}"]
      :returns => ["{trace},5,R0{1 + rng.below(2)}"]
      :decisions => cells_of("{folder}/worklist.csv").map(cells => {
        word = match cells[0] {
          "re_present" => "retried"
          "presented_again" => "not_sent"
          "refused" => "void"
          else => "close"
        }

        "{cells[..6].join(",")},{word},{rng.below(9)}"
      })
    }

    files[(layout, name)] = Sample { layout, name, rows }
  }

  files.values()
}

test "whenever the ledger is lost, recovering it gives the lines and outcomes that I'd have had"
    with scenarios {
  var rng = random.new(u64(each(0..40)))
  with_empty_disk(() => {
    var rounds = List<(List<Sample>, List<Text>)>()
    for _ in 0..10 {
      files = draw_files(edit rng, "unbroken")
      for file in files { send(file.layout, file.name, file.rows, "unbroken") }
      expect run_once("unbroken", settle: 1ms).exit_code == 0
      rounds.push((files, shown("unbroken")))
    }

    expect run_once(settle: 1ms).exit_code == 0
    var backup: List<u8>? = none
    for (files, expected) in rounds {
      scenarios.move_clock([0s, 0s, 1m, -1h][rng.below(4)])
      for file in files { send(file.layout, file.name, file.rows) }
      if rng.below(3) == 0 {
        write_file("drop/ledger", "nonsense")
        recover(backup)
      } else {
        expect run_once(settle: 1ms).exit_code == 0
      }

      expect shown("drop") == expected
      if rng.below(5) == 0 {
        backup = saved_ledger()
        if rng.below(2) == 0 {
          on_host(() => io.remove_tree("drop/done"))
          expect run_once(settle: 1ms).exit_code == 0
        }
      }
    }
  })
}

test "with no backup, files go in by the stamps in their names, and a waiting one goes in last"
    with scenarios {
  with_empty_disk(() => {
    (stamp, recovered) = ("20270104T090000Z", "drop/working")
    send(:batch, "{stamp}-monday.csv", ["101,25.00,inv-1", "102,25.00,inv-1"], recovered)
    send(:returns, "{stamp}-bank.csv", ["102,25.00,R02"], recovered)
    close = "final_failure,inv-1,102,25.00,R02,0,close,"
    send(:commented_decisions, "{stamp}-clerk.csv", [close], recovered)
    send(:returns, "{stamp}000001-bank.csv", ["101,25.00,R10"], recovered)
    send(:batch, "2027-01-05.csv", ["101,25.00,inv-2"])

    expect log_of(run_once(settle: 10ms)).contains("applied")
    expect work() == ["refused inv-2 101", "final_failure inv-1 102 0"]
    expect sheet()[1][6].ends_with("(2 of 2 came back)") and outcomes() == ["applied"]
  })
}
