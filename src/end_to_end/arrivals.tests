// When a file in an inbox is noticed, and when it counts as complete.
import server/scenarios { becomes_true, read_file, start_command, wait, write_file }
import ../main { with_empty_disk }
import ./helpers {
  after_retry, before_retry, deliver, deliver_unreported, log_of, monday, names_in, retry, run_once,
  send, with_files, work,
}

test "a file is taken in within seconds of landing" with scenarios {
  with_files(() => {
    process = start_command("drop")
    expect becomes_true(3s, () => work() == before_retry)
    wait(5s)
    deliver("drop/batches/tuesday.csv", retry)
    expect becomes_true(3s, () => work() == after_retry)
    wait(5s)
    deliver("drop/returns/bank.csv", "trace,amount,reason\n3,30.00,R02\n")
    expect becomes_true(3s, () => work().has("final_failure power 3 0"))
    process.signal(:term)
  })
}

test "a file that the watch doesn't report is taken in within about half a minute" with scenarios {
  with_files(() => {
    process = start_command("drop")
    wait(5s)
    deliver_unreported("drop/batches/tuesday.csv", retry)
    wait(5s)
    expect work() == before_retry
    expect becomes_true(30s, () => work() == after_retry)
    process.signal(:term)
  })
}

test "a file that was left waiting is taken in soon after it's complete, even unreported"
    with scenarios {
  with_files(() => {
    process = start_command("drop")
    wait(5s)
    deliver("drop/batches/tuesday.csv", retry[..1])
    for size in 2..=retry.size {
      wait(300ms)
      deliver_unreported("drop/batches/tuesday.csv", retry[..size])
    }

    expect work() == before_retry and process.stderr().count("still being written") == 1
    expect becomes_true(3s, () => work() == after_retry)
    process.signal(:term)
  })
}

test "with --settle, a sender may pause for longer, and --once leaves its file" with scenarios {
  with_files(() => {
    write_file("drop/batches/tuesday.csv", retry[..retry.size - 3])
    process = start_command("drop --once --settle 30s")
    wait(20s)
    write_file("drop/batches/tuesday.csv", retry)
    expect process.wait_for_exit(15s) == 0 and process.stderr().contains("still being written")
    expect work() == before_retry and read_file("drop/batches/tuesday.csv") == retry
  })
}

test "--once takes in a complete file, even if another of its name has only just been"
    with scenarios {
  with_files(() => {
    for contents in [monday, "trace,amount,payment\n7,70.00,water\n", retry] {
      write_file("drop/batches/monday.csv", contents)
      expect run_once(settle: 1ms).exit_code == 0
      expect read_file("drop/batches/monday.csv") is none
    }

    expect work() == after_retry
  })
}

test "a file that keeps its temporary name stays in its inbox, and isn't mentioned" with scenarios {
  with_empty_disk(() => {
    send(:batch, "1.csv", ["101,25.00,inv-1"])
    send(:returns, "1.csv", ["101,25.00,R01"])
    send(:returns, "bank.tmp", ["101,25.00,R02"])
    log = log_of(run_once(settle: 10ms))
    expect log.contains("matched") and not log.contains("bank.tmp")
    expect work() == ["re_present inv-1 101 2"] and names_in("drop/returns") == ["bank.tmp"]
  })
}
