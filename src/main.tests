// These tests run the real main on a simulated machine.
import file_details
import io
import server/scenarios {
  CommandResult, becomes_true, read_file, remove_file, run_command, start_command, wait, write_file,
}
import ./end_to_end/helpers {
  Oddity, after_retry, before_retry, bounces, deliver, each_kind_of_file, log_of, monday, named,
  names_in, on_host, outcomes, retry, rulings, run_once, saved_ledger, send, snapshot, spoil,
  with_files, work,
}

// Runs a scene on a machine that has the matcher, and no files yet.
pub fn with_empty_disk(scene: fn()) { scenarios.run(main, autostart: false, scene) }

test "whatever has taken the place of decided.csv, it's written with the worklist" with scenarios {
  with_files(() => {
    _ = run_once()
    spoil("drop/decided.csv", each_kind_of_file(mode: each(0, 0o444, 0o755)))
    send(:decisions, "a.csv", [",rent,,,,,no_retry"])
    expect run_once().exit_code == 0 and outcomes() == ["applied"]
  })
}

test "the worklist is kept up when the clerk removes it, or the rejected files" with scenarios {
  with_files(() => {
    write_file("drop/returns/empty.csv", "")
    process = start_command("drop")
    expect becomes_true(3s, () => work().first() == "rejected_file")
    on_host(() => io.remove_tree("drop/rejected"))
    expect becomes_true(3s, () => work() == before_retry)
    on_host(() => io.remove("drop/worklist.csv"))
    expect becomes_true(3s, () => work() == before_retry)
    process.signal(:term)
  })
}

const rewrite_notice = "someone else changed the worklist"

fn saved_worklist() -> Text {
  read_file("drop/worklist.csv") else panic("it has been written")
}

test "an old copy that's saved over the worklist is replaced, and that's logged" with scenarios {
  with_files(() => {
    process = start_command("drop")
    wait(5s)
    old_copy = saved_worklist()
    deliver("drop/batches/tuesday.csv", retry)
    wait(5s)
    deliver("drop/worklist.csv", old_copy)
    expect becomes_true(5s, () => work() == after_retry)
    expect process.stderr().count(rewrite_notice) == 1
    process.signal(:term)
  })
}

// Whether the program neither writes to the disk nor logs anything for this long.
fn is_quiet_for(process: scenarios.HostProcess, time: Duration) -> Bool {
  before = (scenarios.count_writes_containing(""), process.stderr())
  wait(time)
  (scenarios.count_writes_containing(""), process.stderr()) == before
}

type Activity = idle | settling | settling_at_start

test "however and whenever the worklist is changed, it's right again within five seconds"
    with scenarios {
  with_files(() => {
    _ = run_once()
    (right, ledger) = (saved_worklist(), saved_ledger())
    activity = each(Activity.all)
    if activity is :settling_at_start { deliver("drop/batches/tuesday.csv", retry) }
    process = start_command("drop --settle 60s")
    wait(2s)
    if activity is :settling { deliver("drop/batches/tuesday.csv", retry) }

    wrong = right.replace("R02,0", "R01,2")
    oddity = each<Oddity>(
      :text(wrong, 0o644),
      :text(wrong, 0o444),
      :text(wrong, 0o200),
      :same_size_and_time(wrong),
      :unreported(wrong),
      :emptied,
      :nothing,
      :link("ledger"),
      :pipe(0o644),
    )

    for times in 1..=2 {
      spoil("drop/worklist.csv", oddity)
      wait(5s)
      expect saved_worklist() == right and saved_ledger() == ledger
      expect process.stderr().count(rewrite_notice) == times
    }

    // The file that's settling is taken in neither sooner nor later for all that.
    expect is_quiet_for(process, 45s)
    wait(7s)
    expect work() == if activity is :idle { before_retry } else { after_retry }
    expect process.stderr().count(rewrite_notice) == 2
    process.signal(:term)
  })
}

test "a change to the worklist at any point in a round doesn't last" with scenarios {
  with_files(() => {
    process = start_command("drop --settle 20ms")
    wait(2s)
    old_copy = saved_worklist()
    deliver("drop/batches/tuesday.csv", retry)
    delay = each(0..=100) * 4ms
    wait(delay)
    if delay == 400ms { expect work() == after_retry }  // So the delays cover the whole round.
    deliver("drop/worklist.csv", old_copy)
    wait(5s)
    expect work() == after_retry and process.exit_code() is none
    process.signal(:term)
  })
}

test "left alone, an idle matcher writes nothing" with scenarios {
  with_files(() => {
    process = start_command("drop")
    wait(5s)
    expect work() == before_retry and scenarios.count_writes_containing("") > 0
    expect is_quiet_for(process, 5m) and not process.stderr().contains(rewrite_notice)
    process.signal(:term)
  })
}

test "the clerk may clear done/ or rejected/ away at any point in a round" with scenarios {
  with_files(() => {
    remove_file("drop/returns/bank.csv")
    process = start_command("drop --settle 20ms")
    wait(each(0s, 2s))  // The returns come in its first round, or in a later one.
    write_file("drop/returns/bank.csv", bounces)
    write_file("drop/returns/empty.csv", "")
    delay = each(0..=150) * 4ms
    wait(delay)
    if delay == 600ms { expect not work().is_empty() }  // So the delays cover the whole round.
    stage = each("done", "rejected")
    on_host(() => io.remove_tree("drop/{stage}") catch _ {})
    wait(2s)

    // The empty file may have been set aside before rejected/ was cleared, or after.
    rejected = names_in("drop/rejected/returns")
    expect work() == rejected.map(_ => copy "rejected_file") + before_retry
    expect process.exit_code() is none
    process.signal(:term)
  })
}

test "any inbox may be removed at any point in a round" with scenarios {
  with_files(() => {
    process = start_command("drop --settle 20ms")
    delay = each(0..=175) * 4ms
    wait(delay)
    if delay == 700ms { expect not work().is_empty() }  // So the delays cover the whole round.
    inbox = each("batches", "returns", "decisions")
    on_host(() => io.remove_tree("drop/{inbox}") catch _ {})
    wait(2s)
    expect process.exit_code() is none
    deliver("drop/batches/monday.csv", monday)
    deliver("drop/returns/bank.csv", bounces)
    expect becomes_true(3s, () => work() == before_retry)
    process.signal(:term)
  })
}

test "an inbox that's removed while its files are settling is made again" with scenarios {
  with_files(() => {
    process = start_command("drop")
    wait(500ms)
    on_host(() => io.remove_tree("drop/returns"))
    wait(5s)
    deliver("drop/returns/bank.csv", bounces)
    expect becomes_true(3s, () => work() == before_retry)
    process.signal(:term)
  })
}

test "the matcher stops if its folder is moved, and leaves alone one that takes its place"
    with scenarios {
  with_files(() => {
    process = start_command("drop")
    wait(5s)
    on_host(() => io.rename("drop", "moved"))
    write_file("drop/batches/tuesday.csv", retry)
    expect process.wait_for_exit(3s) == 1
    expect process.stderr().ends_with("matcher: the drop folder has been moved or removed\n")
    expect read_file("drop/batches/tuesday.csv") == retry
  })
}

// Makes a drop folder whose ledger holds one return, and which has a file waiting in it.
fn make_other_folder(path: Str) {
  send(:returns, "stray.csv", ["9,90.00,R01"], path)
  expect run_once(path).exit_code == 0
  write_file("{path}/batches/tuesday.csv", retry)
}

test "a folder that takes its place while files are settling keeps its ledger" with scenarios {
  with_files(() => {
    make_other_folder("other")
    process = start_command("drop")
    wait(500ms)
    on_host(() => {
      io.rename("drop", "moved")
      io.rename("other", "drop")
    })

    expect process.wait_for_exit(5s) == 1
    expect run_once().exit_code == 0 and work() == ["unmatched 9"]
  })
}

test "whenever its path comes to lead elsewhere, the matcher stops and changes nothing there"
    with scenarios {
  with_files(() => {
    make_other_folder("other")
    untouched = snapshot("other")
    is_link = each(false, true)
    if is_link {
      on_host(() => {
        io.rename("drop", "moved")
        file_details.make_symlink("moved", "drop")
      })
    }

    process = start_command("drop --settle 20ms")
    delay = if each(true, false) { each(8..15) * 1ms } else { each(1..=40) * 15ms }
    wait(delay)
    if delay == 600ms {  // So the delays cover the whole round.
      expect on_host(() => io.exists("drop/worklist.csv"))
    }

    on_host(() => {
      if is_link { io.remove("drop") } else { io.rename("drop", "moved") }
      file_details.make_symlink("other", "drop")
    })

    expect process.wait_for_exit(35s) == 1
    expect snapshot("other") == untouched
    expect process.stderr().ends_with("matcher: the drop folder has been moved or removed\n")

    // Nothing is lost from the folder that it began in, either.
    on_host(() => {
      io.remove("drop")
      io.rename("moved", "drop")
    })

    expect run_once().exit_code == 0 and work() == before_retry
  })
}

test "a second matcher refuses to start on the same folder" with scenarios {
  with_files(() => {
    process = start_command("drop")
    wait(100ms)
    expect run_once()
      == CommandResult { exit_code: 1, stderr: "matcher: another matcher is using this folder\n" }
    process.signal(:term)
  })
}

test "a second matcher refuses to start even if the lock file has been removed" with scenarios {
  with_files(() => {
    process = start_command("drop")
    wait(5s)
    remove_file("drop/.lock")
    expect run_once().stderr == "matcher: another matcher is using this folder\n"
    process.signal(:term)
  })
}

test "whatever is removed from its folder, a running matcher keeps a second one out"
    with scenarios {
  with_files(() => {
    process = start_command("drop")
    wait(5s)
    names = names_in("drop")
    name = names[each(0..names.size)]
    on_host(() => io.remove_tree("drop/{name}"))
    expect run_once()
      == CommandResult { exit_code: 1, stderr: "matcher: another matcher is using this folder\n" }
    process.signal(:term)
  })
}

test "a matcher on another machine, which may only see the lock file, keeps this one out"
    with scenarios {
  with_files(() => {
    _lock = on_host(() => io.lock("drop/.lock"))
    expect run_once().stderr == "matcher: another matcher is using this folder\n"
  })
}

test "a wrong command line exits with 2" with scenarios {
  with_files(() => {
    expect run_command("").exit_code == 2
    expect run_command("drop --settle 0s").exit_code == 2
  })
}

test "a worklist that was made read-only doesn't go on offering a closed account" with scenarios {
  with_empty_disk(() => {
    send(:batch, "1.csv", ["101,25.00,inv-1"])
    send(:returns, "1.csv", ["101,25.00,R01"])
    _ = log_of(run_once(settle: 10ms))
    process = start_command("drop")
    wait(5s)
    spoil("drop/worklist.csv", :permissions(0o444))
    deliver("drop/returns/later.csv", "trace,amount,reason\n101,25.00,R02\n")
    wait(5s)
    expect work() == ["unmatched inv-1 101", "final_failure inv-1 101 0"]
    expect process.exit_code() is none
    process.signal(:term)
  })
}

type Start = already_watching | to_watch | once

test "whatever has become of a sheet, however the matcher is run, it's replaced by one I can use"
    with scenarios {
  with_files(() => {
    _ = run_once()
    write_file("mine/notes", "my own")
    name = each("worklist.csv", "decided.csv")
    start = each(Start.all)
    if start is :already_watching { _ = start_command("drop") }
    wait(5s)

    modes = [0, 0o200, 0o444, 0o464, 0o755]
    oddities = modes.flat_map(mode => [Oddity.permissions(mode), :folder(mode), :pipe(mode)])
      + ["nowhere", "../mine", "../mine/notes"].map(target => Oddity.link(target))
    spoil("drop/{name}", each(oddities))

    deliver("drop/decisions/a.csv", "{named},decision\n{rulings.join("\n")}")
    if start is :once { expect run_once().exit_code == 0 }
    if start is :to_watch { _ = start_command("drop") }
    wait(5s)
    expect work() == ["presented_again rent 1 0"] and outcomes().size == 3
    expect is_usable("drop/{name}") and snapshot("mine") == [("notes", copy "my own".bytes)]
    expect read_file("drop/nowhere") is none
    expect run_once().stderr.contains("another matcher") == (start is not :once)
  })
}

fn is_usable(path: Path) -> Bool {
  found = on_host(() => file_details.metadata(path, follow: false))
  found is some(file) and file.kind is :file and (file.mode & 0o600) == 0o600
}

test "a read-only worklist is replaced once, even if no file comes, and other permissions are kept"
    with scenarios {
  with_files(() => {
    process = start_command("drop")
    wait(5s)
    mode = each(0o444, 0o600)
    spoil("drop/worklist.csv", :permissions(mode))
    wait(5s)
    expect is_usable("drop/worklist.csv") and work() == before_retry and is_quiet_for(process, 1m)

    deliver("drop/batches/tuesday.csv", retry)
    expect becomes_true(3s, () => work() == after_retry)
    found = on_host(() => file_details.metadata("drop/worklist.csv", follow: false))
    expect found?.mode == if mode == 0o444 { 0o644 } else { mode }
    process.signal(:term)
  })
}

test "a folder in the worklist's place stops the matcher if it has anything in it" with scenarios {
  with_files(() => {
    write_file("drop/worklist.csv/notes", "my own")
    expect start_command(each("drop", "drop --once")).wait_for_exit(5s) == 1
    expect read_file("drop/worklist.csv/notes") == "my own"
  })
}
