// A ledger that's damaged, missing or out of date stops the matcher.
import io
import server/scenarios { CommandResult, read_file, read_file_bytes, remove_file, write_file }
import ../main { with_empty_disk }
import ./helpers {
  after_retry, before_retry, bounces, expect_changed_code_is_refused, monday, names_in, on_host,
  retry, run_once, saved_ledger, send, snapshot, spoil, with_files, work,
}

test "a damaged or missing ledger stops the matcher, and nothing is overwritten" with scenarios {
  with_files(() => {
    _ = run_once()
    write_file("drop/ledger", "nonsense")
    expect run_once() == CommandResult { exit_code: 1, stderr: "matcher: the ledger is damaged\n" }
    remove_file("drop/ledger")
    result = run_once()
    expect result.exit_code == 1 and result.stderr.contains("the ledger is missing")
    expect work() == before_retry
  })
}

test "a ledger that can't be opened isn't taken for a missing one" with scenarios {
  with_files(() => {
    _ = run_once()
    on_host(() => io.remove_tree("drop/done"))
    spoil("drop/ledger", :permissions(0))
    result = run_once()
    expect result.exit_code == 1 and result.stderr.contains("drop/ledger")
    expect work() == before_retry
  })
}

test "a code that has changed in the saved ledger stops the matcher" with scenarios {
  with_files(() => {
    expect run_once().exit_code == 0
    expect_changed_code_is_refused()
  })
}

test "a missing ledger is noticed even if the clerk has emptied done/" with scenarios {
  with_files(() => {
    _ = run_once()
    on_host(() => io.remove_tree("drop/done"))
    remove_file("drop/ledger")
    result = run_once()
    expect result.exit_code == 1 and result.stderr.contains("the ledger is missing")
    expect work() == before_retry
  })
}

test "a missing ledger is noticed even if only one kind of file has come" with scenarios {
  with_files(() => {
    remove_file(each("drop/batches/monday.csv", "drop/returns/bank.csv"))
    expect run_once().exit_code == 0
    listed = work()
    remove_file("drop/ledger")
    if each(false, true) { remove_file("drop/tally") }  // An older folder has none.
    result = run_once()
    expect result.exit_code == 1 and result.stderr.contains("the ledger is missing")
    expect work() == listed and read_file_bytes("drop/ledger") is none
  })
}

test "a ledger from an old backup doesn't offer a retry that has been made" with scenarios {
  with_files(() => {
    _ = run_once()
    backup = saved_ledger()
    write_file("drop/batches/tuesday.csv", retry)
    _ = run_once()
    write_file("drop/ledger", backup)
    expect run_once().exit_code == 1 and work() == after_retry
  })
}

test "whichever earlier ledger is put back, the matcher only starts if no file is missing from it"
    with scenarios {
  with_empty_disk(() => {
    var backups: List<List<u8>?> = [none]
    for (kind, contents) in [("batches", monday), ("returns", bounces), ("batches", retry)] {
      write_file("drop/{kind}/file.csv", contents)
      expect run_once().exit_code == 0
      backups.push(saved_ledger())
    }

    cleared = each("done", "rejected", "worklist.csv", "tally")
    on_host(() => io.remove_tree("drop/{cleared}"))
    if cleared == "tally" { _ = run_once() }  // As in an older folder, one run makes it.
    backup = backups[each(0..backups.size)]
    if backup is some(saved) {
      write_file("drop/ledger", saved)
    } else {
      remove_file("drop/ledger")
    }

    before = snapshot("drop")
    result = run_once()
    if backup == backups[3] {
      expect result.exit_code == 0 and work() == after_retry
    } else {
      expect result.exit_code == 1 and snapshot("drop") == before
    }
  })
}

test "whatever fails, an earlier ledger is refused once a later file has been put away"
    with scenarios {
  with_files(() => {
    _ = run_once()
    backup = saved_ledger()
    write_file("drop/batches/tuesday.csv", retry)
    _ = simulate(() => run_once())
    done = names_in("drop/done/batches")
    write_file("drop/ledger", backup)
    result = run_once()
    if done.size == 2 { expect result.exit_code == 1 }
    if result.exit_code == 0 { expect work() == after_retry }
  })
}

test "a damaged tally stops the matcher" with scenarios {
  with_files(() => {
    write_file("drop/tally", each("", "-1", "two"))
    expect run_once() == CommandResult { exit_code: 1, stderr: "matcher: the tally is damaged\n" }
  })
}

test "with a damaged ledger, no waiting file is taken in and no worklist is written"
    with scenarios {
  with_empty_disk(() => {
    write_file("drop/ledger", "nonsense")
    send(:batch, "1.csv", ["101,25.00,inv-1"])
    result = run_once(settle: 10ms)
    expect result.exit_code == 1 and result.stdout == "" and result.stderr.contains("damaged")
    expect read_file("drop/ledger") == "nonsense" and read_file("drop/worklist.csv") is none
    expect names_in("drop/batches") == ["1.csv"]
  })
}

test "with a tally and no ledger, neither a ledger nor a worklist is made" with scenarios {
  with_empty_disk(() => {
    write_file("drop/tally", "2\n")
    send(:returns, "1.csv", ["101,25.00,R01"])
    result = run_once(settle: 10ms)
    expect result.exit_code == 1 and result.stdout == "" and result.stderr.contains("missing")
    expect read_file_bytes("drop/ledger") is none and read_file("drop/worklist.csv") is none
  })
}
