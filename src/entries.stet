// Everything that's known about one trace number, and the rules for matching it.
import bytes { Bytes }
import ./reasons { Code }

// It's text, since its leading zeros matter.
pub type Trace = Text where is_digits(it), "must be digits"
pub type PaymentId = Text where not it.is_empty(), "can't be blank"
pub type Money = Decimal(2)
pub type Amount = Money where it >= 0, "can't be negative"

fn is_digits(text: Str) -> Bool {
  not text.is_empty() and text.bytes.all(byte => byte.is_digit())
}

// One presentation of a payment. A retry has the same `payment` and a new `trace`.
pub data Original { trace: Trace, amount: Amount, payment: PaymentId, file: Text }
pub data Return { trace: Trace, amount: Amount, code: Code, file: Text }

pub type Standing = matched | held | wrong_amount | already_returned

// What the clerk has made of an unmatched return or a refused original. Only an open one is
// listed. A closed one still counts, and a void one was sent in error.
pub type Mark = open | closed | void

// The lists go by position in the entry's own, and what's past their ends is open. A payment's line
// is closed while every entry that has one of its originals has it in `closed_payments`.
data Marks {
  returns: List<Mark> = [],
  refused: List<Mark> = [],
  closed_payments: Set<PaymentId> = Set(),
}

// `returns` has every return that has come, and `matched` is the position of the one that was
// paired with the original. So there's no way to record a second match, or to mark an original
// returned without one. `refused` has the later originals that tried to use this number.
pub type Entry {
  pub readonly trace: Trace,
  pub readonly original: Original? = none,
  pub readonly returns: List<Return> = [],
  pub readonly matched: Size? = none,
  pub readonly refused: List<Original> = [],
  marks: Box<Marks>? = none,  // Few entries have any, and there are millions of entries.
}
  claim if @original is some(original) { original.trace == @trace }
  claim every item in @returns { item.trace == @trace }
  claim every other in @refused { other.trace == @trace and @original is not none }

  // A match has the same trace number and the same amount on both sides.
  claim if @matched is some(at) {
    at < @returns.size
      and @original is some(original)
      and @returns[at].trace == original.trace
      and @returns[at].amount == original.amount
  }

  // Of the returns for that amount, it's the first that's matched.
  claim if @matched is some(at) and at < @returns.size {
    every before in 0..at { @returns[before].amount != @returns[at].amount }
  }

  // No return is left waiting once an original that it could match is here.
  claim if @matched is none and @original is some(original) {
    every item in @returns { item.amount != original.amount }
  }

  // Nothing is marked before it has come.
  claim if @marks is some(marks) {
    marks.returns.size <= @returns.size and marks.refused.size <= @refused.size
  }

pub Entry is Bytes

pub fn Entry.new(trace: Trace) -> Entry { Entry { trace } }

// Whether this has every return and every refused original that `earlier` had, and the same
// original and match, if it had them.
pub spec fn Entry.keeps(self, earlier: Entry) -> Bool {
  earlier.returns.is_prefix_of(@returns)
    and earlier.refused.is_prefix_of(@refused)
    and (earlier.original is none or @original == earlier.original)
    and (earlier.matched is none or @matched == earlier.matched)
}

// Whether this differs from `earlier` only in its marks.
pub spec fn Entry.has_same_items(self, earlier: Entry) -> Bool {
  @original == earlier.original
    and @returns == earlier.returns
    and @matched == earlier.matched
    and @refused == earlier.refused
}

// Whether its returns and its refused originals are marked as they were in `earlier`.
pub spec fn Entry.has_same_item_marks(self, earlier: Entry) -> Bool {
  every at: Size {
    @return_mark(at) == earlier.return_mark(at) and @refusal_mark(at) == earlier.refusal_mark(at)
  }
}

// Whether this has every line open that `earlier` had, along with those of the items that have come
// since and of all its payments.
pub spec fn Entry.hides_nothing_new(self, earlier: Entry?) -> Bool {
  (every payment: PaymentId { not @has_closed(payment) })
    and (every at in 0..@returns.size {
      @return_mark(at) is :open
        or (earlier is some(was)
          and at < was.returns.size
          and was.return_mark(at) == @return_mark(at))
    })
    and every at in 0..@refused.size {
      @refusal_mark(at) is :open
        or (earlier is some(was)
          and at < was.refused.size
          and was.refusal_mark(at) == @refusal_mark(at))
    }
}

// Whether one of its originals that isn't void has this id.
pub spec fn Entry.counts_for(self, payment: Str) -> Bool {
  @original?.payment == payment
    or any at, other in @refused { other.payment == payment and @refusal_mark(at) is not :void }
}

// Every original that has used this number, in the order that they came.
pub spec fn Entry.originals(self) -> [Original] {
  if @original is some(original) { [original] + @refused } else { [] }
}

pub fn Entry.each_original(self, visit: fn(Original)) {
  if @original is some(original) { visit(original) }
  for other in @refused { visit(other) }
}

pub spec fn Entry.matched_return(self) -> Return? { @returns.get(try @matched) }

// Returns false if the number already has an original, which then stands.
pub fn Entry.add_original(edit self, take original: Original) -> Bool {
  proved require original.trace == @trace
  claim result == (old @original is none)
  claim if result { @original == old original } else { @refused == old @refused + [old original] }
  claim @originals() == (old self).originals() + [old original]
  claim @returns == old @returns and @keeps(old self) and @hides_nothing_new(old self)
  claim if result {
    every at in 0..@returns.size { @return_mark(at) is :open }
  }

  if @original is not none {
    @refused.push(original)
    @reopen_payments()
    return false
  }

  @marks = none  // The returns that were closed while they were held come back.
  @matched = @returns.find_where(item => item.amount == original.amount)
  @original = original
  true
}

pub fn Entry.add_return(edit self, take item: Return) -> Standing {
  proved require item.trace == @trace
  claim @returns == old @returns + [old item] and @keeps(old self) and @hides_nothing_new(old self)
  claim @original == old @original and @refused == old @refused
  claim result == @standing(@returns.size - 1)

  at = @returns.size
  if @matched is none and @original?.amount == item.amount { @matched = at }
  @returns.push(item)
  @reopen_payments()
  @standing(at)
}

// Says what has become of the return at this position.
pub fn Entry.standing(self, at: Size) -> Standing {
  require at < @returns.size
  claim (result is :matched) == (@matched == at)
  claim (result is :held) == (@original is none)
  claim (result is :wrong_amount)
    == (@original is some(original) and original.amount != @returns[at].amount)

  original = @original else return :held
  if @matched == at {
    :matched
  } else if @returns[at].amount == original.amount {
    :already_returned
  } else {
    :wrong_amount
  }
}

pub fn Entry.return_mark(self, at: Size) -> Mark { @marks?.returns.get(at) else :open }
pub fn Entry.refusal_mark(self, at: Size) -> Mark { @marks?.refused.get(at) else :open }

pub fn Entry.has_closed(self, payment: Str) -> Bool {
  @marks is some(marks) and marks.closed_payments.has(payment)
}

pub fn Entry.mark_return(edit self, at: Size, mark: Mark) {
  require at < @returns.size
  claim @has_same_items(old self)
  claim every other: Size {
    @return_mark(other) == if other == at { mark } else { (old self).return_mark(other) }
  }

  set_mark(edit present_marks(edit @marks).returns, at, mark)
}

pub fn Entry.mark_refusal(edit self, at: Size, mark: Mark) {
  require at < @refused.size
  claim @has_same_items(old self)
  claim every other: Size {
    @refusal_mark(other) == if other == at { mark } else { (old self).refusal_mark(other) }
  }

  set_mark(edit present_marks(edit @marks).refused, at, mark)
}

// Makes them if there are none yet.
fn present_marks(edit marks: Box<Marks>?) -> edit Marks {
  if marks is none { marks = Box.of(Marks {}) }
  edit present = marks else panic("they've just been made")
  present.value
}

fn set_mark(edit marks: List<Mark>, at: Size, mark: Mark) {
  marks.grow_to(at + 1, :open)
  marks[at] = mark
}

// Does this entry's part in closing the lines of these payments.
pub fn Entry.close_payments(edit self, payments: Set<PaymentId>) {
  claim @has_same_items(old self)

  var own = List<PaymentId>()
  @each_original(original => {
    if payments.has(original.payment) { own.push(original.payment) }
  })

  if not own.is_empty() { present_marks(edit @marks).closed_payments.extend(own) }
}

// That's enough to bring its line back, if it has an original here.
pub fn Entry.reopen_payment(edit self, payment: PaymentId) {
  claim @has_same_items(old self) and @has_same_item_marks(old self)
  claim every other: PaymentId {
    @has_closed(other) == (other != payment and (old self).has_closed(other))
  }

  if edit @marks is some(marks) { _ = marks.closed_payments.swap_remove(payment) }
}

fn Entry.reopen_payments(edit self) {
  if edit @marks is some(marks) { marks.closed_payments = Set() }
}
