// Keeping the worklist and decided.csv right, whatever is done to them.
import file_details
import io
import server/scenarios { becomes_true, read_file, start_command, wait, write_file }
import ../main { with_empty_disk }
import ./helpers {
  Oddity, after_retry, before_retry, deliver, each_kind_of_file, log_of, named, on_host, outcomes,
  retry, rulings, run_once, saved_ledger, send, snapshot, spoil, with_files, work,
}

const rewrite_notice = "someone else changed the worklist"

fn saved_worklist() -> Text {
  read_file("drop/worklist.csv") else panic("it has been written")
}

// Whether the program neither writes to the disk nor logs anything for this long.
fn is_quiet_for(process: scenarios.HostProcess, time: Duration) -> Bool {
  before = (scenarios.count_writes_containing(""), process.stderr())
  wait(time)
  (scenarios.count_writes_containing(""), process.stderr()) == before
}

fn is_usable(path: Path) -> Bool {
  found = on_host(() => file_details.metadata(path, follow: false))
  found is some(file) and file.kind is :file and (file.mode & 0o600) == 0o600
}

test "left alone, an idle matcher writes nothing" with scenarios {
  with_files(() => {
    process = start_command("drop")
    wait(5s)
    expect work() == before_retry and scenarios.count_writes_containing("") > 0
    expect is_quiet_for(process, 5m) and not process.stderr().contains(rewrite_notice)
    process.signal(:term)
  })
}

test "the worklist is kept up when the clerk removes it, or the rejected files" with scenarios {
  with_files(() => {
    write_file("drop/returns/empty.csv", "")
    process = start_command("drop")
    expect becomes_true(3s, () => work().first() == "rejected_file")
    on_host(() => io.remove_tree("drop/rejected"))
    expect becomes_true(3s, () => work() == before_retry)
    on_host(() => io.remove("drop/worklist.csv"))
    expect becomes_true(3s, () => work() == before_retry)
    process.signal(:term)
  })
}

test "an old copy that's saved over the worklist is replaced, and that's logged" with scenarios {
  with_files(() => {
    process = start_command("drop")
    wait(5s)
    old_copy = saved_worklist()
    deliver("drop/batches/tuesday.csv", retry)
    wait(5s)
    deliver("drop/worklist.csv", old_copy)
    expect becomes_true(5s, () => work() == after_retry)
    expect process.stderr().count(rewrite_notice) == 1
    process.signal(:term)
  })
}

type Activity = idle | settling | settling_at_start

test "however and whenever the worklist is changed, it's right again within five seconds"
    with scenarios {
  with_files(() => {
    _ = run_once()
    (right, ledger) = (saved_worklist(), saved_ledger())
    activity = each(Activity.all)
    if activity is :settling_at_start { deliver("drop/batches/tuesday.csv", retry) }
    process = start_command("drop --settle 60s")
    wait(2s)
    if activity is :settling { deliver("drop/batches/tuesday.csv", retry) }

    wrong = right.replace("R02,0", "R01,2")
    oddity = each<Oddity>(
      :text(wrong, 0o644),
      :text(wrong, 0o444),
      :text(wrong, 0o200),
      :same_size_and_time(wrong),
      :unreported(wrong),
      :emptied,
      :nothing,
      :link("ledger"),
      :pipe(0o644),
    )

    for times in 1..=2 {
      spoil("drop/worklist.csv", oddity)
      wait(5s)
      expect saved_worklist() == right and saved_ledger() == ledger
      expect process.stderr().count(rewrite_notice) == times
    }

    // The file that's settling is taken in neither sooner nor later for all that.
    expect is_quiet_for(process, 45s)
    wait(7s)
    expect work() == if activity is :idle { before_retry } else { after_retry }
    expect process.stderr().count(rewrite_notice) == 2
    process.signal(:term)
  })
}

test "a change to the worklist at any point in a round doesn't last" with scenarios {
  with_files(() => {
    process = start_command("drop --settle 20ms")
    wait(2s)
    old_copy = saved_worklist()
    deliver("drop/batches/tuesday.csv", retry)
    delay = each(0..=100) * 4ms
    wait(delay)
    if delay == 400ms { expect work() == after_retry }  // So the delays cover the whole round.
    deliver("drop/worklist.csv", old_copy)
    wait(5s)
    expect work() == after_retry and process.exit_code() is none
    process.signal(:term)
  })
}

test "a worklist that was made read-only doesn't go on offering a closed account" with scenarios {
  with_empty_disk(() => {
    send(:batch, "1.csv", ["101,25.00,inv-1"])
    send(:returns, "1.csv", ["101,25.00,R01"])
    _ = log_of(run_once(settle: 10ms))
    process = start_command("drop")
    wait(5s)
    spoil("drop/worklist.csv", :permissions(0o444))
    deliver("drop/returns/later.csv", "trace,amount,reason\n101,25.00,R02\n")
    wait(5s)
    expect work() == ["unmatched inv-1 101", "final_failure inv-1 101 0"]
    expect process.exit_code() is none
    process.signal(:term)
  })
}

test "a read-only worklist is replaced once, even if no file comes, and other permissions are kept"
    with scenarios {
  with_files(() => {
    process = start_command("drop")
    wait(5s)
    mode = each(0o444, 0o600)
    spoil("drop/worklist.csv", :permissions(mode))
    wait(5s)
    expect is_usable("drop/worklist.csv") and work() == before_retry and is_quiet_for(process, 1m)

    deliver("drop/batches/tuesday.csv", retry)
    expect becomes_true(3s, () => work() == after_retry)
    found = on_host(() => file_details.metadata("drop/worklist.csv", follow: false))
    expect found?.mode == if mode == 0o444 { 0o644 } else { mode }
    process.signal(:term)
  })
}

test "whatever has taken the place of decided.csv, it's written with the worklist" with scenarios {
  with_files(() => {
    _ = run_once()
    spoil("drop/decided.csv", each_kind_of_file(mode: each(0, 0o444, 0o755)))
    send(:decisions, "a.csv", [",rent,,,,,no_retry"])
    expect run_once().exit_code == 0 and outcomes() == ["applied"]
  })
}

type Start = already_watching | to_watch | once

test "whatever has become of a sheet, however the matcher is run, it's replaced by one I can use"
    with scenarios {
  with_files(() => {
    _ = run_once()
    write_file("mine/notes", "my own")
    name = each("worklist.csv", "decided.csv")
    start = each(Start.all)
    if start is :already_watching { _ = start_command("drop") }
    wait(5s)

    modes = [0, 0o200, 0o444, 0o464, 0o755]
    oddities = modes.flat_map(mode => [Oddity.permissions(mode), :folder(mode), :pipe(mode)])
      + ["nowhere", "../mine", "../mine/notes"].map(target => Oddity.link(target))
    spoil("drop/{name}", each(oddities))

    deliver("drop/decisions/a.csv", "{named},decision\n{rulings.join("\n")}")
    if start is :once { expect run_once().exit_code == 0 }
    if start is :to_watch { _ = start_command("drop") }
    wait(5s)
    expect work() == ["presented_again rent 1 0"] and outcomes().size == 3
    expect is_usable("drop/{name}") and snapshot("mine") == [("notes", copy "my own".bytes)]
    expect read_file("drop/nowhere") is none
    expect run_once().stderr.contains("another matcher") == (start is not :once)
  })
}

test "a folder in the worklist's place stops the matcher if it has anything in it" with scenarios {
  with_files(() => {
    write_file("drop/worklist.csv/notes", "my own")
    expect start_command(each("drop", "drop --once")).wait_for_exit(5s) == 1
    expect read_file("drop/worklist.csv/notes") == "my own"
  })
}
