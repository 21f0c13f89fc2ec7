// Files that can't be taken in.
import io
import server/scenarios { becomes_true, read_file, remove_file, start_command, wait, write_file }
import ../main { with_empty_disk }
import ./helpers {
  after_retry, before_retry, bounces, deliver, each_kind_of_file, log_of, named, on_host, retry,
  run_once, send, sheet, spoil, with_files, work,
}

test "a bad file is set aside whole, and listed until it's put right" with scenarios {
  with_files(() => {
    write_file("drop/batches/tuesday.csv", retry + "5,lots,water\n")
    result = run_once()
    expect result.exit_code == 0 and result.stderr.count("rejected a file") == 1
    expect work()[0] == "rejected_file" and work()[1..] == before_retry

    cells = sheet()[0]
    expect cells[6].starts_with("amount: ") and cells[6].ends_with("on line 3")
    path = "drop/{cells[7]}"
    expect read_file(path) == retry + "5,lots,water\n"

    write_file(path, retry)
    _ = run_once()
    expect sheet()[0][6] == "it can be read now, so move it back to batches/"

    remove_file(path)
    write_file("drop/batches/tuesday.csv", retry)
    _ = run_once()
    expect work() == after_retry
  })
}

test "a file that stops in its last reason is rejected, and the whole one is then taken in"
    with scenarios {
  with_empty_disk(() => {
    send(:batch, "1.csv", ["101,25.00,inv-1"])
    write_file("drop/returns/1.csv", "trace,amount,reason\n101,25.00,R0")
    expect log_of(run_once(settle: 10ms)).contains("rejected")
    expect work() == ["rejected_file"]
    write_file("drop/returns/whole.csv", "trace,amount,reason\n101,25.00,R01")
    expect log_of(run_once()).contains("matched")
    expect work() == ["rejected_file", "re_present inv-1 101 2"]
  })
}

test "an unknown decision rejects its whole file" with scenarios {
  with_empty_disk(() => {
    send(:batch, "1.csv", ["101,25.00,inv-1", "102,80.00,inv-2"])
    send(:returns, "1.csv", ["101,25.00,R01", "102,80.00,R02"])
    send(:decisions, "1.csv", [
      "re_present,inv-1,101,25.00,R01,2,retried",
      "final_failure,inv-2,102,80.00,R02,0,done",
    ])
    expect log_of(run_once(settle: 10ms)).contains("rejected")
    expect work() == ["rejected_file", "re_present inv-1 101 2", "final_failure inv-2 102 0"]
    expect sheet()[0][7].starts_with("rejected/decisions/")
    expect read_file("drop/decided.csv") == "\u{feff}{named},decision,comment,outcome,file\n"
  })
}

test "a file that the matcher may not read doesn't hold up the others" with scenarios {
  with_files(() => {
    write_file("drop/returns/private.csv", bounces)
    spoil("drop/returns/private.csv", :permissions(0))
    expect run_once().exit_code == 0
    expect sheet()[0][6] == "the matcher has no permission to read it"
    expect work()[1..] == before_retry
  })
}

test "a folder that the matcher may not move doesn't hold up the files" with scenarios {
  with_files(() => {
    write_file("drop/returns/archive/old.csv", bounces)
    spoil("drop/returns/archive", :permissions(0o555))
    expect run_once().exit_code == 0
    expect work()[0] == "rejected_file" and work()[1..] == before_retry
    expect sheet()[0][7] == "returns/archive"
  })
}

test "whatever lands in an inbox, with any permissions, it's listed until it's taken away"
    with scenarios {
  with_files(() => {
    process = start_command("drop")
    wait(5s)
    inbox = each("batches", "returns", "decisions")
    spoil("drop/{inbox}/odd", each_kind_of_file(mode: each(0, 0o111, 0o444, 0o555, 0o755)))
    wait(5s)
    expect work() == ["rejected_file"] + before_retry
    deliver("drop/batches/tuesday.csv", retry)
    wait(5s)
    expect work() == ["rejected_file"] + after_retry

    listed = sheet()[0][7]
    on_host(() => io.Folder.open_to_edit("drop").remove(listed))
    expect becomes_true(3s, () => work() == after_retry)
    expect process.stderr().count("odd") == 1
    process.signal(:term)
  })
}

test "an inbox that the matcher may not change stops it" with scenarios {
  with_files(() => {
    spoil("drop/returns", :permissions(0o555))
    result = run_once()
    expect result.exit_code == 1 and result.stderr.contains("access is denied")
  })
}
