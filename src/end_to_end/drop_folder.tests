// Folders that are cleared away or moved, and keeping a second matcher out.
import file_details
import io
import server/scenarios {
  CommandResult, becomes_true, read_file, remove_file, start_command, wait, write_file,
}
import ./helpers {
  before_retry, bounces, deliver, monday, names_in, on_host, retry, run_once, send, snapshot,
  with_files, work,
}

test "the clerk may clear done/ or rejected/ away at any point in a round" with scenarios {
  with_files(() => {
    remove_file("drop/returns/bank.csv")
    process = start_command("drop --settle 20ms")
    wait(each(0s, 2s))  // The returns come in its first round, or in a later one.
    write_file("drop/returns/bank.csv", bounces)
    write_file("drop/returns/empty.csv", "")
    delay = each(0..=150) * 4ms
    wait(delay)
    if delay == 600ms { expect not work().is_empty() }  // So the delays cover the whole round.
    stage = each("done", "rejected")
    on_host(() => io.remove_tree("drop/{stage}") catch _ {})
    wait(2s)

    // The empty file may have been set aside before rejected/ was cleared, or after.
    rejected = names_in("drop/rejected/returns")
    expect work() == rejected.map(_ => copy "rejected_file") + before_retry
    expect process.exit_code() is none
    process.signal(:term)
  })
}

test "any inbox may be removed at any point in a round" with scenarios {
  with_files(() => {
    process = start_command("drop --settle 20ms")
    delay = each(0..=175) * 4ms
    wait(delay)
    if delay == 700ms { expect not work().is_empty() }  // So the delays cover the whole round.
    inbox = each("batches", "returns", "decisions")
    on_host(() => io.remove_tree("drop/{inbox}") catch _ {})
    wait(2s)
    expect process.exit_code() is none
    deliver("drop/batches/monday.csv", monday)
    deliver("drop/returns/bank.csv", bounces)
    expect becomes_true(3s, () => work() == before_retry)
    process.signal(:term)
  })
}

test "an inbox that's removed while its files are settling is made again" with scenarios {
  with_files(() => {
    process = start_command("drop")
    wait(500ms)
    on_host(() => io.remove_tree("drop/returns"))
    wait(5s)
    deliver("drop/returns/bank.csv", bounces)
    expect becomes_true(3s, () => work() == before_retry)
    process.signal(:term)
  })
}

test "the matcher stops if its folder is moved, and leaves alone one that takes its place"
    with scenarios {
  with_files(() => {
    process = start_command("drop")
    wait(5s)
    on_host(() => io.rename("drop", "moved"))
    write_file("drop/batches/tuesday.csv", retry)
    expect process.wait_for_exit(3s) == 1
    expect process.stderr().ends_with("matcher: the drop folder has been moved or removed\n")
    expect read_file("drop/batches/tuesday.csv") == retry
  })
}

// Makes a drop folder whose ledger holds one return, and which has a file waiting in it.
fn make_other_folder(path: Str) {
  send(:returns, "stray.csv", ["9,90.00,R01"], path)
  expect run_once(path).exit_code == 0
  write_file("{path}/batches/tuesday.csv", retry)
}

test "a folder that takes its place while files are settling keeps its ledger" with scenarios {
  with_files(() => {
    make_other_folder("other")
    process = start_command("drop")
    wait(500ms)
    on_host(() => {
      io.rename("drop", "moved")
      io.rename("other", "drop")
    })

    expect process.wait_for_exit(5s) == 1
    expect run_once().exit_code == 0 and work() == ["unmatched 9"]
  })
}

test "whenever its path comes to lead elsewhere, the matcher stops and changes nothing there"
    with scenarios {
  with_files(() => {
    make_other_folder("other")
    untouched = snapshot("other")
    is_link = each(false, true)
    if is_link {
      on_host(() => {
        io.rename("drop", "moved")
        file_details.make_symlink("moved", "drop")
      })
    }

    process = start_command("drop --settle 20ms")
    delay = if each(true, false) { each(8..15) * 1ms } else { each(1..=40) * 15ms }
    wait(delay)
    if delay == 600ms {  // So the delays cover the whole round.
      expect on_host(() => io.exists("drop/worklist.csv"))
    }

    on_host(() => {
      if is_link { io.remove("drop") } else { io.rename("drop", "moved") }
      file_details.make_symlink("other", "drop")
    })

    expect process.wait_for_exit(35s) == 1
    expect snapshot("other") == untouched
    expect process.stderr().ends_with("matcher: the drop folder has been moved or removed\n")

    // Nothing is lost from the folder that it began in, either.
    on_host(() => {
      io.remove("drop")
      io.rename("moved", "drop")
    })

    expect run_once().exit_code == 0 and work() == before_retry
  })
}

test "a second matcher refuses to start on the same folder" with scenarios {
  with_files(() => {
    process = start_command("drop")
    wait(100ms)
    expect run_once()
      == CommandResult { exit_code: 1, stderr: "matcher: another matcher is using this folder\n" }
    process.signal(:term)
  })
}

test "a second matcher refuses to start even if the lock file has been removed" with scenarios {
  with_files(() => {
    process = start_command("drop")
    wait(5s)
    remove_file("drop/.lock")
    expect run_once().stderr == "matcher: another matcher is using this folder\n"
    process.signal(:term)
  })
}

test "whatever is removed from its folder, a running matcher keeps a second one out"
    with scenarios {
  with_files(() => {
    process = start_command("drop")
    wait(5s)
    names = names_in("drop")
    name = names[each(0..names.size)]
    on_host(() => io.remove_tree("drop/{name}"))
    expect run_once()
      == CommandResult { exit_code: 1, stderr: "matcher: another matcher is using this folder\n" }
    process.signal(:term)
  })
}

test "a matcher on another machine, which may only see the lock file, keeps this one out"
    with scenarios {
  with_files(() => {
    _lock = on_host(() => io.lock("drop/.lock"))
    expect run_once().stderr == "matcher: another matcher is using this folder\n"
  })
}
