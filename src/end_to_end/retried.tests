// Recording a retry, even of a payment that has come into doubt.
import server/scenarios { write_file }
import ../main { with_empty_disk }
import ./helpers {
  after_retry, counted_work, log_of, outcomes, retry, run_once, send, sheet, with_files, work,
}

test "a retry whose batch comes in the same round as its decision counts once" with scenarios {
  with_files(() => {
    _ = run_once()
    send(:decisions, "a.csv", ["re_present,rent,1,10.00,R01,2,retried"])
    is_together = each(false, true)
    if not is_together {
      expect run_once().exit_code == 0 and work().has("presented_again rent 1 0")
    }

    write_file("drop/batches/tuesday.csv", retry)
    expect run_once().exit_code == 0 and work() == after_retry
    expect outcomes() == [if is_together { "ignored" } else { "applied" }]
  })
}

test "a retry that's recorded after a doubt came counts once, and shows when the doubt is over"
    with scenarios {
  with_empty_disk(() => {
    send(:batch, "1.csv", ["101,25.00,inv-1", "102,80.00,inv-2"])
    send(:batch, "2.csv", ["101,25.00,inv-1"])
    send(:returns, "1.csv", ["101,25.00,R01", "102,80.00,R09", "102,8.00,R02"])
    send(:decisions, "1.csv", [
      "re_present,inv-1,101,25.00,R01,2,retried",
      "re_present,inv-2,102,80.00,R09,2,retried",
    ])
    expect log_of(run_once(settle: 10ms)).contains("decision")
    expect outcomes() == ["applied", "applied"]
    expect work() == [
      "needs_review inv-1 101 0",
      "needs_review inv-2 102 0",
      "unmatched inv-2 102",
      "refused inv-1 101",
    ]

    send(:commented_decisions, "2.csv", [
      "re_present,inv-1,101,25.00,R01,2,retried,once more",
      "refused,inv-1,101,25.00,,,void,",
      "unmatched,inv-2,102,8.00,R02,,void,",
    ])
    expect log_of(run_once(settle: 10ms)).contains("ignored")
    second = "presented_again inv-2 102 0 (1 of 2 came back)"
    expect counted_work() == ["presented_again inv-1 101 0 (1 of 2 came back)", second]
    expect outcomes()[2..] == ["ignored", "applied", "applied"]

    send(:batch, "3.csv", ["103,25.00,inv-1"])
    send(:returns, "2.csv", ["103,25.00,R01"])
    expect log_of(run_once(settle: 10ms)).contains("matched")
    expect counted_work() == ["re_present inv-1 103 1 (2 of 2 came back)", second]
  })
}

test "a retried is ignored if it names the needs_review line, or one that was never offered"
    with scenarios {
  with_empty_disk(() => {
    send(:batch, "1.csv", ["101,25.00,inv-1", "101,25.00,inv-1"])
    send(:returns, "1.csv", ["101,25.00,R01"])
    send(:decisions, "1.csv", [
      "needs_review,inv-1,101,25.00,R01,0,retried",
      "re_present,inv-1,101,25.00,R01,1,retried",
    ])
    send(:decisions, "2.csv", ["refused,inv-1,101,25.00,,,void"])
    expect log_of(run_once(settle: 10ms)).contains("ignored")
    expect counted_work() == ["re_present inv-1 101 2 (1 of 1 came back)"]
    expect outcomes() == ["ignored", "ignored", "applied"]
  })
}

test "a retried is applied if the doubt is a refused try, and still counts once that's void"
    with scenarios {
  with_empty_disk(() => {
    send(:batch, "1.csv", ["101,25.00,inv-1"])
    send(:returns, "1.csv", ["101,25.00,R01"])
    expect log_of(run_once(settle: 10ms)).contains("matched")

    send(:batch, "2.csv", ["101,52.00,inv-1"])
    send(:commented_decisions, "1.csv", ["re_present,inv-1,101,25.00,R01,2,retried,"])
    expect log_of(run_once(settle: 10ms)).contains("applied")
    expect work() == ["needs_review inv-1 101 0", "refused inv-1 101"] and sheet()[1][3] == "52.00"
    expect outcomes() == ["applied"]

    send(:commented_decisions, "2.csv", ["refused,inv-1,101,52.00,,,void,"])
    expect log_of(run_once(settle: 10ms)).contains("applied")
    expect counted_work() == ["presented_again inv-1 101 0 (1 of 2 came back)"]
  })
}
