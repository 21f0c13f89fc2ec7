// Decisions files and decided.csv. `retried` and `not_sent` have test files of their own.
import server/scenarios { becomes_true, read_file, remove_file, start_command, wait, write_file }
import ../main { with_empty_disk }
import ./helpers {
  cells_of, deliver, log_of, named, names_in, outcomes, rulings, run_once, send, sheet, with_files,
  work,
}

test "lines that were decided leave the worklist, and come back with later files" with scenarios {
  with_empty_disk(() => {
    send(:batch, "1.csv", ["101,25.00,inv-1", "102,80.00,inv-2", "103,10.00,inv-3"])
    send(:returns, "1.csv", ["101,25.00,R01", "102,80.00,R02", "103,10.00,R01", "109,9.99,R01"])
    send(:commented_decisions, "1.csv", [
      "re_present,inv-1,101,25.00,R01,2,retried,",
      "final_failure,inv-2,102,80.00,R02,0,close,",
      "re_present,inv-3,103,10.00,R01,2,no_retry,\"paid by card, 7 Jan\"",
      "unmatched,,109,9.99,R01,,close,",
    ])
    expect log_of(run_once(settle: 10ms)).contains("applied")
    expect work() == ["presented_again inv-1 101 0"]
    expect outcomes() == List.filled(4, "applied")
    expect cells_of("drop/decided.csv")[2][7] == "paid by card, 7 Jan"

    send(:batch, "2.csv", ["104,25.00,inv-1", "105,10.00,inv-3", "109,9.99,inv-4"])
    send(:returns, "2.csv", ["104,25.00,R01"])
    expect log_of(run_once(settle: 10ms)).contains("matched")
    second = work()
    expect second
      == ["re_present inv-1 104 1", "re_present inv-4 109 2", "final_failure inv-3 103 0"]
    expect sheet()[2][4] == "R01"

    send(:decisions, "2.csv", [
      "re_present,inv-1,101,25.00,R01,2,retried",
      "re_present,inv-4,109,9.99,R01,2,close",
    ])
    expect log_of(run_once(settle: 10ms)).contains("ignored")
    expect work() == second and outcomes()[4..] == ["ignored", "ignored"]

    send(:decisions, "3.csv", ["re_present,inv-1,101,25.00,R01,2,no_retry"])
    expect log_of(run_once(settle: 10ms)).contains("applied")
    expect work()
      == ["re_present inv-4 109 2", "final_failure inv-3 103 0", "final_failure inv-1 104 0"]
  })
}

test "a batch that was sent again is made void, from a spreadsheet's copy of the worklist"
    with scenarios {
  with_empty_disk(() => {
    (first, second) = ("091000010000001", "091000010000002")
    batch = "trace,amount,payment\n{first},25.00,inv-1\n{second},10.00,inv-2\n"
    write_file("drop/batches/1.csv", batch)
    write_file("drop/batches/2.csv", batch.replace("\n", "\r\n"))
    send(:returns, "1.csv", ["{first},25.00,R01", "{second},10.00,R09"])
    copied = """
      \u{feff}{named},note,file,decision
      needs_review,inv-1,'{first},25,R01,0,trace number {first} is on more than one original,1.csv,
      needs_review,inv-2,'{second},10,R09,0,trace number {second} is on more than one original,1.csv,
      refused,inv-1,'{first},25,,,an earlier original has this trace number,2.csv,VOID
      refused,inv-2,'{second},10,,,an earlier original has this trace number,2.csv,Close

      """
    write_file("drop/decisions/1.csv", copied.replace("\n", "\r\n"))
    expect log_of(run_once(settle: 10ms)).contains("applied")
    expect work() == ["re_present inv-1 '{first} 2", "needs_review inv-2 '{second} 0"]
    expect outcomes() == ["applied", "applied"]

    send(:decisions, "2.csv", ["refused,inv-2,{second},10.00,,,void"])
    expect log_of(run_once(settle: 10ms)).contains("applied")
    expect work() == ["re_present inv-1 '{first} 2", "re_present inv-2 '{second} 2"]
  })
}

test "void clears one final code for another amount, and none for the right amount" with scenarios {
  with_empty_disk(() => {
    send(:batch, "1.csv", ["101,25.00,inv-1", "102,80.00,inv-2"])
    send(:returns, "1.csv", [
      "101,25.00,R01",
      "101,52.00,R02",
      "101,52.00,R02",
      "102,80.00,R01",
      "102,80.00,R02",
    ])
    send(:decisions, "1.csv", [
      "unmatched,inv-1,101,52.00,R02,,void",
      "unmatched,inv-2,102,80.00,R02,,void",
    ])
    expect log_of(run_once(settle: 10ms)).contains("ignored")
    expect work() == [
      "needs_review inv-1 101 0",
      "unmatched inv-1 101",
      "unmatched inv-2 102",
      "final_failure inv-2 102 0",
    ]
    expect outcomes() == ["applied", "ignored"]
  })
}

test "decisions go in after their round's other files, and are put away or skipped like them"
    with scenarios {
  with_files(() => {
    send(:decisions, "a.csv", [",rent,,,,,no_retry"])
    send(:decisions, "b.csv", [",rent,,,,,no_retry"])
    result = run_once()
    expect result.stderr.count("applied") == 1 and result.stderr.count("skipped a file") == 1
    expect names_in("drop/decisions").size == 0 and names_in("drop/done/decisions").size == 2
    expect run_once().exit_code == 0
    expect work() == ["unmatched 4", "final_failure rent 1 0", "final_failure gas 2 0"]
  })
}

test "decided.csv lists every decision, oldest first, in later runs too" with scenarios {
  with_files(() => {
    _ = run_once()
    expect read_file("drop/decided.csv") == "\u{feff}{named},decision,comment,outcome,file\n"
    send(:decisions, "z.csv", ["re_present,rent,1,10,r01,2,NO_RETRY"])
    _ = run_once()
    send(:commented_decisions, "a.csv", [",'=x,'007,,,,no_retry,=why"])
    _ = run_once()
    remove_file("drop/decided.csv")
    expect run_once().exit_code == 0

    lines = cells_of("drop/decided.csv")
    expect lines.map(cells => "{cells[..9].join(",")} {cells[9].cut('-').1 else ""}") == [
      "re_present,rent,1,10.00,R01,2,no_retry,,applied z.csv",
      ",'=x,'007,,,,no_retry,'=why,ignored a.csv",
    ]
  })
}

test "a watching matcher takes decisions in, and writes decided.csv with the worklist"
    with scenarios {
  with_files(() => {
    process = start_command("drop")
    wait(5s)
    deliver("drop/decisions/a.csv", "{named},decision\n{rulings.join("\n")}")
    expect becomes_true(3s, () => work() == ["presented_again rent 1 0"] and outcomes().size == 3)
    deliver("drop/decided.csv", "{named}\n")
    deliver("drop/worklist.csv", "{named}\n")
    expect becomes_true(5s, () => work() == ["presented_again rent 1 0"] and outcomes().size == 3)
    process.signal(:term)
  })
}
