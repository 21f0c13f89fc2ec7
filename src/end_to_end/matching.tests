// Matching returns to originals, and the payments that are in doubt.
import server/scenarios { read_file, write_file }
import ../main { with_empty_disk }
import ./helpers {
  after_retry, before_retry, bounces, log_of, monday, retry, run_once, send, sheet, with_files,
  work,
}

test "a held return is matched in a later run, and counts against its payment" with scenarios {
  with_files(() => {
    expect run_once().exit_code == 0 and work() == before_retry
    expect read_file("drop/returns/bank.csv") is none
    write_file("drop/batches/monday.csv", retry)
    expect run_once().stderr.contains(`matched a return trace="4"`)
    expect work() == after_retry
  })
}

test "a file that's sent twice counts once, whatever its name" with scenarios {
  with_files(() => {
    write_file("drop/batches/copy.csv", monday)
    _ = run_once()
    write_file("drop/returns/again.csv", bounces)
    expect run_once().stderr.contains("skipped a file")
    expect work() == before_retry
  })
}

test "files are taken by name, so the first original stands and the first return is matched"
    with scenarios {
  with_files(() => {
    send(:batch, "tuesday.csv", ["1,10.00,water"])
    send(:returns, "later.csv", ["1,10.00,R09"])
    expect run_once().exit_code == 0

    // Each line about trace number 1, with the file that it came from.
    lines = sheet().filter(row => row[2] == "1")
    expect lines.map(row => "{row[0]} {row[1]} {row[4]} {row[7].cut('-').1 else ""}") == [
      "needs_review rent R01 bank.csv",
      "unmatched rent R09 later.csv",
      "refused water  tuesday.csv",
    ]
  })
}

test "a payment that went out again under its old trace number needs review" with scenarios {
  with_empty_disk(() => {
    send(:batch, "1.csv", ["101,25.00,inv-1", "102,10.00,inv-2"])
    send(:batch, "2.csv", ["101,25.00,inv-1"])
    send(:returns, "1.csv", ["101,25.00,R01", "102,10.00,R01"])
    send(:returns, "2.csv", ["101,25.00,R01"])
    expect log_of(run_once(settle: 10ms)).contains("refused")
    expect work() == [
      "re_present inv-2 102 2",
      "needs_review inv-1 101 0",
      "unmatched inv-1 101",
      "refused inv-1 101",
    ]
  })
}

test "a payment that shares its trace number with another needs review" with scenarios {
  with_empty_disk(() => {
    send(:batch, "1.csv", ["101,9.99,inv-1"])
    send(:batch, "2.csv", ["101,9.99,inv-2"])
    send(:returns, "1.csv", ["101,9.99,R01"])
    expect log_of(run_once(settle: 10ms)).contains("refused")
    expect work() == ["needs_review inv-1 101 0", "refused inv-2 101"]
  })
}

test "a payment whose retry was refused needs review, and its note names that number"
    with scenarios {
  with_empty_disk(() => {
    send(:batch, "1.csv", ["101,5.00,inv-1", "102,7.00,inv-2"])
    send(:batch, "2.csv", ["102,5.00,inv-1"])
    send(:returns, "1.csv", ["101,5.00,R01", "102,5.00,R02"])
    expect log_of(run_once(settle: 10ms)).contains("refused")
    expect work() == ["needs_review inv-1 101 0", "unmatched inv-2 102", "refused inv-1 102"]
    expect sheet()[0][6] == "trace number 102 is on more than one original"
  })
}

test "a final failure stays one, even if its trace number was used twice" with scenarios {
  with_empty_disk(() => {
    send(:batch, "1.csv", ["101,25.00,inv-1", "101,25.00,inv-1"])
    send(:returns, "1.csv", ["101,25.00,R02"])
    expect log_of(run_once(settle: 10ms)).contains("matched")
    expect work() == ["refused inv-1 101", "final_failure inv-1 101 0"]
  })
}

test "a payment that came back closed for another amount needs review" with scenarios {
  with_empty_disk(() => {
    send(:batch, "1.csv", ["101,25.00,inv-1"])
    send(:returns, "1.csv", ["101,25.00,R01", "101,52.00,R02"])
    expect log_of(run_once(settle: 10ms)).contains("refused")
    expect work() == ["needs_review inv-1 101 0", "unmatched inv-1 101"]
    expect sheet()[0][4] == "R01"
    expect sheet()[0][6] == "trace number 101 has a return with a final code for another amount"
  })
}

test "a lack of funds that's reported twice, or for another amount, costs no retry" with scenarios {
  with_empty_disk(() => {
    send(:batch, "1.csv", ["101,25.00,inv-1"])
    send(:returns, "1.csv", ["101,52.00,R01", "101,25.00,R01"])
    send(:returns, "2.csv", ["101,25.00,R01"])
    expect log_of(run_once(settle: 10ms)).contains("matched")
    expect work() == ["re_present inv-1 101 2", "unmatched inv-1 101", "unmatched inv-1 101"]
  })
}

test "three tries that all came back are a final failure, which shows the highest trace number"
    with scenarios {
  with_empty_disk(() => {
    for name in ["1.csv", "copy.csv"] {
      send(:batch, name, ["7,25.00,inv-1", "9,25.00,inv-1", "10,25.00,inv-1"])
    }

    send(:returns, "1.csv", ["7,25.00,R01", "9,25.00,r09", "10,25,R01", "007,25.00,R02"])
    expect log_of(run_once(settle: 10ms)).contains("skipped")
    expect work() == ["unmatched '007", "final_failure inv-1 10 0"]
    expect sheet()[1][6].ends_with("(3 of 3 came back)")
  })
}
