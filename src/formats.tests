import ./samples { returned, sent }

fn problem_with(kind: Kind, contents: [u8]) -> Text {
  _ = parse(kind, "file", contents) catch e { return e.problem }
  "none"
}

test "columns are found by name, and others are ignored" {
  contents = "\u{feff}name,payment,amount,trace\r\n\"Lee, Ann\", rent ,12.5,007\r\n\r\n"
  expect parse(:batches, "batch", contents).items == :originals([sent("007", 12.50)])
}

test "other columns are ignored even if two of them have one name" {
  contents = "filler,trace,amount,filler,reason\na,1,5,b,R01\n"
  expect parse(:returns, "bank", contents).items == :returns([returned("1", 5)])
}

test "a reason code may be in lower case, or unknown" {
  expect parse(:returns, "bank", "trace,amount,reason\n1,0,r01\n2,5,X99").items
    == :returns([returned("1", 0, "R01"), returned("2", 5, "X99")])
}

test "a file may have no rows" {
  expect parse(:returns, "bank", "trace,amount,reason\n").items == :returns([])
}

table Mistake   | row: Str                     | problem: Str {
  rounded_trace | "9.1E+13,5,R01"              | "trace: must be digits"
  blank_trace   | ",5,R01"                     | "trace: must be digits"
  negative      | "2,-5,R01"                   | "amount: can't be negative"
  part_of_cent  | "2,5.001,R01"                | "amount: "
  too_large     | "2,99999999999999999999,R01" | "amount: "
  blank_reason  | "2,5, "                      | "reason: can't be blank"
  cut_short     | "2,5"                        | "a row has a different number of cells"
}

test "one bad row refuses the file, and says where" {
  mistake = each(Mistake.all)
  problem = problem_with(:returns, "trace,amount,reason\n1,5,R01\n{mistake.row}\n")
  expect problem.starts_with(mistake.problem) and problem.ends_with("on line 3")
}

test "a file of the wrong kind, an empty one or one that isn't text is refused" {
  expect problem_with(:batches, "trace,amount,reason\n").starts_with("payment: there's no column")
  expect problem_with(:returns, "").starts_with("trace: there's no column")
  expect problem_with(:returns, [0xff, 0xfe]) == "it isn't UTF-8 text"
}

test "a fingerprint depends on the kind and the contents, but not the name" {
  contents = "trace,amount,payment,reason\n1,5,rent,R01\n"
  fingerprint = parse(:batches, "a", contents).fingerprint
  expect parse(:batches, "b", contents).fingerprint == fingerprint
  expect parse(:returns, "a", contents).fingerprint != fingerprint
  expect parse(:batches, "a", contents.replace("5", "6")).fingerprint != fingerprint
}

test "a damaged file is read or refused, and never panics" (position: u8, new_byte: u8?) {
  var contents = copy "trace,amount,reason\n1,5.00,R01\n\"2\",6,R02\n".bytes
  at = Int(position) % contents.size
  if new_byte is some(byte) { contents[at] = byte } else { contents.truncate(at) }
  expect not problem_with(:returns, contents).is_empty()
}

test "wherever a file that ends in a reason is cut short, no return is changed by it" {
  whole = [returned("101", 25), returned("102", 7.50, "R29")]
  text = each(
    "trace,amount,reason\n101,25.00,R01\n102,7.50,R29\n",
    "amount, trace, reason\r\n25.00, 101, r01\r\n7.50, 102, r29\r\n",
    "trace,amount,reason\n\"101\",\"25.00\",\"R01\"\n\"102\",\"7.50\",\"R29\"\n",
  )
  size = each(0..=text.size)
  delivery = parse(:returns, "bank", text[..size]) catch _ {
    expect size != text.size and size != text.trim_end().size  // A last line needs no ending.
    return
  }

  expect any count in 0..=whole.size { delivery.items == :returns(copy whole[..count]) }
}

test "a reason needs three characters, however many bytes they take" {
  size = each(1..=4)
  padding = each("", "  ")
  reason = padding + each("R", "é", "€").repeat(size) + padding
  expect problem_with(:returns, "trace,amount,reason\n1,5,{reason}\n2,5,R01\n")
    == if size < 3 { "reason: must have at least three characters, on line 2" } else { "none" }
}

test "a fingerprint depends on every byte of a long file" {
  contents = "trace,amount,reason\n" + "1,5,R01\n".repeat(10_000)
  expect parse(:returns, "a", contents + "1,5,R01").fingerprint
    != parse(:returns, "a", contents + "1,5,R02").fingerprint
}

// Rows use a few values of each thing, so that they often repeat.
type Few = Int where 0 <= it <= 2
const traces: List<Trace> = ["1", "01", "123456789012345678901234567890"]
const amounts: List<Amount> = [0, 0.01, 1234.50]
const ids: List<PaymentId> = ["inv-a", "INV-A", "café, 2"]
const codes: List<Code> = ["R01", "R02", "R99"]

test "every row is read as it was written, in order, even a repeated one" (
  picks: List<(Few, Few, Few)>,
) {
  var text = "trace,amount,payment,reason\n"
  var originals = List<Original>(), returns = List<Return>()
  for (trace, amount, other) in picks {
    text.add("{traces[trace]},{amounts[amount]},\"{ids[other]}\",{codes[other]}\n")
    originals.push(sent(traces[trace], amounts[amount], ids[other]))
    returns.push(returned(traces[trace], amounts[amount], codes[other]))
  }

  expect parse(:batches, "batch", text).items == :originals(originals)
  expect parse(:returns, "bank", text).items == :returns(returns)
}

type Heading = Int where 0 <= it <= 6
const headings: List<Text> = ["trace", " amount", "reason", "memo", " memo", "", "payment"]

test "an extra column changes nothing, unless it repeats one that's needed" (
  front: List<Heading>,
  back: List<Heading>,
) {
  left = front.map(at => headings[at])
  right = back.map(at => headings[at])
  header = (left + ["trace,amount,reason"] + right).join(",")
  row = (left.map(_ => copy "9") + ["1,5,R01"] + right.map(_ => copy "9")).join(",")
  contents = "{header}\n{row}\n"
  if (left + right).any(name => name.trim() is "trace" | "amount" | "reason") {
    expect parse(:returns, "bank", contents) fails Malformed { .. }
  } else {
    expect parse(:returns, "bank", contents).items == :returns([returned("1", 5)])
  }
}

test "a cell that's ignored may be very long" {
  contents = "trace,amount,reason,image\n1,5,R01,{"x".repeat(2_000_000)}\n"
  expect parse(:returns, "bank", contents).items == :returns([returned("1", 5)])
}

const named = "status,payment,trace,amount,reason,retries_left"

fn requests_in(contents: Str) -> List<Request> {
  :decisions(all) = parse(:decisions, "clerk", contents).items else panic("they're decisions")
  all
}

test "a decision may be in either case, its amount is a number, and a comment is optional" {
  comment = each("", "paid, by card")
  (heading, cell) = if comment == "" { ("note", "other") } else { ("comment", comment) }
  amount = each("25", "25.00", "25.000", "'25.0")
  row = "re_present,rent,{each("007", "'007")},{amount},r01,2, No_Retry ,\"{cell}\""
  name = Name {
    status: "re_present",
    payment: "rent",
    trace: "007",
    amount: "25.00",
    reason: "R01",
    retries_left: "2",
  }

  expect requests_in("{named},decision,{heading}\n{row}\n")
    == [Request { name, choice: :no_retry, comment, file: "clerk" }]
}

test "a row with a blank decision is passed over, and odd cells don't refuse the file" {
  rows = "rejected_file,,,,,,\n,,,,,, \ndone,rent,9.1E+13,lots,R,-1,no_retry\n"
  expect requests_in("{named},decision\n{rows}").map(request => request.name.amount) == ["lots"]
}

test "an unknown decision or a missing column refuses the file" {
  problem = problem_with(:decisions, "{named},decision\n,a,,,,,no_retry\n,a,,,,,no_retr\n")
  expect problem.starts_with("decision: must be ") and problem.ends_with("on line 3")
  expect problem_with(:decisions, "{named}\n").starts_with("decision: there's no column")
}
