// These tests break each rule in `State.rules` on purpose. The mutations never do, so nothing else
// would notice if a rule were weakened or removed.

import time { Date }

// Ann looks after the Som household, which has had the wheelchair since day 0.
fn sample_state() -> State {
  var sample = State {}
  sample.items.insert("chair", Item { kind: :wheelchair, label: "WC-1", note: "" })
  sample.households.insert("som", household_of("ann"))
  sample.diary.insert(("som", "1"), entry_for("som", "At home"))
  sample.items.insert("other", Item { kind: :wheelchair, label: "WC-2", note: "" })
  sample.loans.insert("loan", loan_of("chair", until: 90))
  sample
}

fn day(number: Int) -> Date { Date.from_day_number(number) }

fn loan_of(item_id: Str, until: Int) -> Loan {
  Loan {
    household_id: "som",
    item_id,
    kind: :wheelchair,
    lent_on: day(0),
    period_began: day(0),
    own_day: day(until),
  }
}

fn request_for(household_id: Str, kind: book.Kind = :wheelchair) -> Request {
  Request { household_id, kind, made_on: day(0) }
}

const chair = book.Thing { kind: :wheelchair, label: "WC-1" }
const other_chair = book.Thing { kind: :wheelchair, label: "WC-2" }

fn change_loan(edit db: State, change: fn(edit Loan)) { _ = db.loans.update("loan", change) }

fn set_condition(edit db: State, item_id: Str, condition: book.Condition) {
  _ = db.items.update(item_id, item => { item.condition = condition })
}

fn write(edit db: State, event: book.Event, household_id: Str = "som") {
  entry = Entry { day: day(100), author_id: "ann", event, note: "" }
  db.diary.insert((household_id, "2"), Private(household_id, entry))
}

fn entry_for(household_id: Str, note: Str) -> Private<Entry> {
  Private(household_id, Entry { day: day(0), author_id: "ann", event: :noted, note })
}

fn household_of(volunteer_id: Str) -> Private<Household> {
  Private(volunteer_id, Household { contact: book.Contact { name: "Grandmother Som" } })
}

fn is_allowed(user_id: Str, before: State = sample_state(), make_edit: fn(edit State)) -> Bool {
  broken_rule(user_id, before, make_edit) is none
}

// Returns the name of the first rule that `user_id` breaks by making this edit on day 100. "admin"
// is the coordinator.
fn broken_rule(user_id: Str, before: State = sample_state(), make_edit: fn(edit State)) -> Text? {
  role: Role = if user_id == "admin" { :coordinator } else { :volunteer }
  var after = copy before, tx = saved_state.fake_tx(user_id, day(100).start_of_day(), role.rank())
  make_edit(edit after)
  saved_state.run_rules(before, after, edit tx)
  tx.broken_rule.map(broken => "{broken.text()}")
}

// ## Who may change what

test "only the coordinator names a new account, or changes a name" {
  var before = sample_state()
  if each(true, false) { before.names.insert("ann", "Anne") }
  expect is_allowed("admin", before, db => db.names.put(each("ann", "admin"), "Ann"))
  expect not is_allowed(each("ann", "bo"), before, db => db.names.put("ann", "Ann"))
}

test "only the coordinator sets the periods" {
  expect is_allowed("admin", db => db.periods.set(:bed, 7))
  expect not is_allowed("ann", db => db.periods.set(:bed, 7))
}

test "only the coordinator keeps the list of equipment" {
  walker = Item { kind: :walker, label: "WK-1", note: "" }
  expect is_allowed("admin", db => db.items.put("walker", walker))
  expect not is_allowed("ann", db => db.items.put("walker", walker))
  expect broken_rule("ann", db => db.items.remove("chair"))
    == "only the coordinator keeps the list of equipment"

  condition: book.Condition = each(:in_repair, :retired)
  changed = Item { kind: :wheelchair, label: "WC-2", note: "", condition }
  expect is_allowed("ann", db => db.items.put("other", changed)) == (condition is :in_repair)
}

test "a volunteer changes only their own households, and can't give one away" {
  expect is_allowed(each("bo", "admin"), db => db.households.put("new", household_of("bo")))
  expect not is_allowed("ann", db => db.households.put("new", household_of("bo")))
  expect is_allowed("admin", db => db.households.put("som", household_of("bo")))
  expect not is_allowed(each("ann", "bo"), db => db.households.put("som", household_of("bo")))
  expect not is_allowed("bo", db => db.households.remove("som"))
}

test "only its volunteer or the coordinator writes in a household's diary" {
  expect is_allowed(each("ann", "admin"), db => db.diary.put(("som", "2"), entry_for("som", "Hi")))
  expect not is_allowed("bo", db => db.diary.put(("som", "2"), entry_for("som", "Hi")))
  expect not is_allowed("ann", db => db.diary.put(("som", "2"), entry_for("another", "Hi")))
}

test "only its volunteer or the coordinator records a household's loan" {
  user_id = each("ann", "admin", "bo")
  expect is_allowed(user_id, db => db.loans.put("new", loan_of("other", until: 90)))
    == (user_id != "bo")
  expect is_allowed(user_id, db => change_loan(edit db, loan => { loan.returned_on = day(100) }))
    == (user_id != "bo")
}

test "only its volunteer or the coordinator records a household's request" {
  request = Request { household_id: "som", kind: :bed, made_on: day(100) }
  expect is_allowed(each("ann", "admin"), db => db.requests.put("1", request))
  expect not is_allowed("bo", db => db.requests.put("1", request))
}

test "only the coordinator lends out of turn" {
  var before = sample_state()
  before.requests.insert("1", Request { household_id: "dam", kind: :wheelchair, made_on: day(99) })
  expect is_allowed("admin", before, db => db.loans.put("new", loan_of("other", until: 90)))
  expect not is_allowed("ann", before, db => db.loans.put("new", loan_of("other", until: 90)))
}

// One wheelchair is out, and one is on the shelf.
test "it's a household's turn if there's one for it after those ahead of it in that kind's line" {
  var before = sample_state()
  (first, second, third_item, is_their_turn): (Request, Request, book.Condition, Bool) = each(
    (request_for("som"), request_for("dam"), :retired, true),
    (request_for("dam"), request_for("som"), :retired, false),
    (request_for("dam"), request_for("som"), :in_repair, false),
    (request_for("dam"), request_for("som"), :usable, true),
    (request_for("dam"), request_for("noi"), :usable, false),
    (request_for("dam", :bed), request_for("som"), :retired, true),
    (request_for("som", :bed), request_for("dam"), :retired, false),
  )

  before.requests.insert("1", first)
  before.requests.insert("2", second)
  before.items.insert("third", Item {
    kind: :wheelchair,
    label: "WC-3",
    note: "",
    condition: third_item,
  })

  before.items.insert("bed", Item { kind: :bed, label: "BED-1", note: "" })
  expect is_allowed("ann", before, db => lend_other(edit db)) == is_their_turn
}

// The second and third wheelchairs are on the shelf, and Som is first in line.
test "a volunteer's loan never costs a request that's still waiting its item from the shelf" {
  var before = sample_state()
  before.items.insert("third", Item { kind: :wheelchair, label: "WC-3", note: "" })
  (by_dam, made_on, is_in_turn): (List<Text>, Int, Bool) = each(
    (["other"], 0, true),
    (["third"], 0, false),
    (["other", "third"], 0, true),
    ([], 1, false),  // The loan is dated before Som asked, so they both still need one.
    (["other", "third"], 1, true),
  )

  before.requests.insert("1", Request { ..request_for("som"), made_on: day(made_on) })
  before.requests.insert("2", Request { ..request_for("dam"), ruled_out: by_dam })
  user_id = each("ann", "admin")
  broken = broken_rule(user_id, before, db => {
    if made_on == 0 {
      lend_other(edit db)
    } else {
      db.loans.put("new", loan_of("other", until: 90))
    }
  })

  expect if is_in_turn or user_id == "admin" {
    broken is none
  } else {
    broken == "only the coordinator lends out of turn"
  }
}

test "only the coordinator swaps out of turn" {
  var before = sample_state()
  before.requests.insert("1", request_for(each("som", "dam")))
  expect is_allowed("admin", before, db => swap(edit db))
  expect broken_rule("ann", before, db => swap(edit db)) == "only the coordinator lends out of turn"
}

// ## Diaries

test "a diary's entries are never changed" {
  user_id = each("ann", "admin")
  expect not is_allowed(user_id, db => db.diary.put(("som", "1"), entry_for("som", "Away")))
  expect not is_allowed(user_id, db => db.diary.remove(("som", "1")))
}

// ## Equipment

test "no item is given a label that reads like another's" {
  twin = Item { kind: :bed, label: "wc-1\u{200B}", note: "" }
  expect broken_rule("admin", db => db.items.put(each("new", "other"), twin))
    == "no item is given a label that reads like another's"
}

test "an item whose label already reads like another's can be lent, set aside and given a new one" {
  var before = sample_state()
  twin = Item { kind: :wheelchair, label: "WC-1\u{200B}", note: "" }
  before.items.put("other", twin)
  expect is_allowed("ann", before, db => db.loans.put("new", loan_of("other", until: 90)))
  expect is_allowed(
    "admin",
    before,
    db => set_condition(edit db, "other", each(:in_repair, :retired)),
  )
  expect is_allowed("admin", before, db => db.items.put("other", Item { ..twin, label: "WC-9" }))
}

test "an item is with one household at a time" {
  expect not is_allowed("admin", db => db.loans.put("new", loan_of("chair", until: 90)))
}

test "an item that's retired or in repair isn't lent, however that would come about" {
  rule = "an item that's retired or in repair isn't lent"
  condition: book.Condition = each(:in_repair, :retired)
  expect broken_rule("admin", db => set_condition(edit db, "chair", condition)) == rule
  expect broken_rule("admin", db => db.items.remove("chair")) == rule

  var before = after_a_return()
  set_condition(edit before, "chair", condition)
  expect broken_rule("admin", before, db => db.loans.put("new", remembering("chair", until: 150)))
    == rule
  expect broken_rule("admin", before, db => db.loans.put("loan", loan_of("chair", until: 150)))
    == rule
}

// ## Guarantees

test "a new loan is guaranteed for the whole period" {
  expect not is_allowed("admin", db => db.loans.put("new", loan_of("other", until: 89)))

  // With no earlier loan to fall short of, this is the only rule that can object.
  var before = sample_state()
  before.loans.remove("loan")
  expect broken_rule("admin", before, db => db.loans.put("new", loan_of("other", until: 89)))
    == "a loan is saved with its own day, which only a continuing need moves"
}

test "a new loan is of its item's kind, and isn't marked spare" {
  loan = each(
    Loan { ..loan_of("other", until: 60), kind: :walker },
    Loan { ..loan_of("other", until: 90), offered_on: day(100) },
  )

  expect broken_rule("admin", db => db.loans.put("new", loan))
    == "a new loan is of its item's kind, and isn't marked spare"
}

test "a period that starts again runs in full from today" {
  (until, offered_on) = each((190, none), (189, none), (190, some(day(99))))
  broken = broken_rule("ann", db => {
    write(edit db, :still_needed(chair, day(until)))
    change_loan(edit db, loan => {
      loan = Loan { ..loan, period_began: day(100), own_day: day(until), offered_on }
      loan.was_needed = true
    })
  })

  is_in_full = until == 190 and offered_on is none
  expect if is_in_full {
    broken is none
  } else {
    broken == "a period that starts again runs in full from today"
  }
}

test "a continuing need starts the period again" {
  rule = "a continuing need starts the period again"
  (thing, told) = each((chair, 190), (other_chair, 190), (chair, 191))
  broken = broken_rule("ann", db => {
    write(edit db, :still_needed(thing, day(told)))
    change_loan(edit db, loan => {
      loan = Loan { ..loan, period_began: day(100), own_day: day(190), was_needed: true }
    })
  })

  expect if (thing, told) == (chair, 190) { broken is none } else { broken == rule }
}

test "a continuing need can't leave the dates as they were" {
  told = day(each(90, 190))
  expect broken_rule("ann", with_an_offer(), db => {
    write(edit db, :still_needed(chair, told))
    change_loan(edit db, loan => { loan.offered_on = none })
  }) == "a continuing need starts the period again"
}

test "a second continuing need on one day still takes back the offer, and gets a whole period" {
  var before = with_an_offer()
  (until, is_taken_back) = each((190, true), (190, false), (189, true))
  change_loan(edit before, loan => {
    loan = Loan { ..loan, period_began: day(100), own_day: day(until) }
  })

  is_saved = is_allowed("ann", before, db => {
    write(edit db, :still_needed(chair, day(until)))
    change_loan(edit db, loan => {
      loan.was_needed = true
      if is_taken_back { loan.offered_on = none }
    })
  })

  expect is_saved == (until == 190 and is_taken_back)
}

test "a guarantee is only cut short by a coordinator who cancels a loan" {
  expect not is_allowed("admin", db => change_loan(edit db, loan => { loan.own_day = day(89) }))

  expect not is_allowed("admin", db => change_loan(edit db, loan => {
    loan.household_id = "another"
  }))

  expect not is_allowed("admin", db => db.loans.remove("loan"))
  expect is_allowed("admin", db => cancel(edit db))
  expect broken_rule("ann", db => cancel(edit db, author_id: "ann"))
    == "a guarantee is only cut short by a coordinator who cancels a loan"
}

// The household has given back the wheelchair, which it was promised until day 150.
fn after_a_return() -> State {
  var sample = sample_state()
  sample.loans.put("loan", Loan { ..loan_of("chair", until: 150), returned_on: day(100) })
  sample
}

// A new loan whose own day is 90, and which remembers this one.
fn remembering(item_id: Str, until: Int, loan_id: Str = "loan") -> Loan {
  Loan {
    ..loan_of(item_id, until: 90),
    remembered_days: [book.RememberedDay { loan_id, until: day(until) }],
  }
}

test "a new loan keeps the guarantee of one that came back, and gets no more than that" {
  (item_id, until) = (each("chair", "other"), each(90, 149, 150, 151))
  expect is_allowed("ann", after_a_return(), db => db.loans.put("new", remembering(item_id, until)))
    == (until == 150)
}

test "a second loan keeps the guarantee of one that's still out, and gets no more than that" {
  var before = sample_state(), until = each(90, 149, 150, 151)
  change_loan(edit before, loan => { loan.own_day = day(150) })
  expect is_allowed("ann", before, db => db.loans.put("new", remembering("other", until)))
    == (until == 150)
}

test "undoing a return doesn't bring back a shorter guarantee" {
  var before = after_a_return(), until = each(149, 150)
  before.loans.put("first", Loan { ..loan_of("chair", until), returned_on: day(100) })
  expect is_allowed("ann", before, db => db.loans.put("first", loan_of("chair", until)))
    == (until == 150)
}

test "a shorter loan's return can be undone if it got its item by a swap" {
  var before = after_a_return()
  swapped = Loan {
    ..loan_of("chair", until: 149),
    swaps: [book.Swap { id: "1", broken_id: "other" }],
  }

  before.loans.put("first", Loan { ..swapped, returned_on: day(100) })
  expect is_allowed("ann", before, db => db.loans.put("first", swapped))
}

test "a loan's day only moves with a continuing need" {
  expect broken_rule("admin", db => {
    if each(false, true) { write(edit db, :noted) }
    change_loan(edit db, loan => {
      loan = Loan { ..loan, period_began: day(100), own_day: day(190) }
    })
  }) == "a loan is saved with its own day, which only a continuing need moves"
}

test "a loan never takes another's day as its own, or forgets it" {
  var before = after_a_return()
  expect broken_rule("ann", before, db => db.loans.put("new", loan_of("other", until: 150)))
    == "a loan is saved with its own day, which only a continuing need moves"

  before.loans.put("new", remembering("other", until: 150))
  expect broken_rule("ann", before, db => db.loans.put("new", loan_of("other", until: 90)))
    == "a loan remembers only the days that the household had"
}

test "a day that's remembered holds off a continuing need, until the loan that gave it is canceled" {
  var before = sample_state(), loan_id = each("first", "canceled")
  before.loans.put("first", Loan { ..loan_of("other", until: 150), returned_on: day(100) })
  before.loans.put("loan", remembering("chair", 150, loan_id))
  expect is_allowed("ann", before, db => {
    write(edit db, :still_needed(chair, day(190)))
    change_loan(edit db, loan => {
      loan = Loan { ..loan, period_began: day(100), own_day: day(190), was_needed: true }
    })
  }) == (loan_id == "canceled")
}

// ## Offers

const marks_rule = "a loan is marked spare when its household offers it, and only then"

fn with_an_offer() -> State {
  var sample = sample_state()
  change_loan(edit sample, loan => { loan.offered_on = day(99) })
  sample
}

fn mark_spare(edit db: State, on: Int = 100) {
  change_loan(edit db, loan => { loan.offered_on = day(on) })
}

test "a spare mark needs today's offer of that item, in that household's diary" {
  expect is_allowed("ann", db => {
    mark_spare(edit db)
    write(edit db, :offered(chair))
  })

  expect broken_rule("admin", db => mark_spare(edit db)) == marks_rule

  (event, household_id, on): (book.Event, Str, Int) = each(
    (:noted, "som", 100),
    (:offered(other_chair), "som", 100),
    (:offered(chair), "dam", 100),
    (:offered(chair), "som", 99),
  )

  expect broken_rule("admin", db => {
    mark_spare(edit db, on)
    write(edit db, event, household_id)
  }) == marks_rule
}

test "an offer leaves a spare mark, and taking it back removes that" {
  expect broken_rule("ann", db => write(edit db, :offered(chair))) == marks_rule
  expect broken_rule("ann", with_an_offer(), db => write(edit db, :offer_withdrawn(chair)))
    == marks_rule
  expect is_allowed("ann", with_an_offer(), db => {
    write(edit db, :offer_withdrawn(chair))
    change_loan(edit db, loan => { loan.offered_on = none })
  })
}

test "a spare mark doesn't pass to the new item" {
  expect is_allowed("ann", with_an_offer(), db => swap(edit db))
  expect broken_rule("ann", with_an_offer(), db => {
    swap(edit db)
    mark_spare(edit db, on: 99)
  }) == marks_rule
}

// ## Swaps

// Swaps the first wheelchair for the second.
fn swap(edit db: State, event: book.Event = :swapped(chair, other_chair)) {
  change_loan(edit db, loan => {
    loan = Loan { ..loan, item_id: "other", offered_on: none, revision: 2 }
    loan.swaps.push(book.Swap { id: "swap", broken_id: "chair" })
  })

  set_condition(edit db, "chair", :in_repair)
  write(edit db, event)
}

test "a swap changes no guarantee, no loan's date and no request" {
  user_id = each("ann", "admin", "bo")
  expect is_allowed(user_id, db => swap(edit db)) == (user_id != "bo")

  var before = sample_state()
  before.loans.insert("past", Loan { ..loan_of("other", until: 90), returned_on: day(100) })
  expect broken_rule("admin", before, db => {
    swap(edit db)
    match each(0..3) {
      0 => change_loan(edit db, loan => { loan.was_needed = true })
      1 => db.loans.remove("past")
      else => db.requests.put("1", request_for("som"))
    }
  }) == "a swap changes no guarantee, no loan's date and no request"

  // A rule about guarantees objects to this first, so the swap's own rule is asked directly.
  var renewed = copy before
  swap(edit renewed)
  change_loan(edit renewed, loan => {
    loan = Loan { ..loan, period_began: day(100), own_day: day(190) }
  })

  expect not is_allowed("admin", before, db => { db = copy renewed })
  expect not swap_rules.swaps_carry_loans_on(before, renewed)

  expect not is_allowed("admin", db => {
    swap(edit db)
    change_loan(edit db, loan => { loan.lent_on = day(100) })
  })
}

test "a swap is saved whole or not at all" {
  expect broken_rule("admin", db => {
    swap(edit db)
    match each(0..6) {
      0 => change_loan(edit db, loan => { loan.item_id = "chair" })
      1 => set_condition(edit db, "chair", :usable)
      2 => db.diary.remove(("som", "2"))
      3 => db.diary.insert(("som", "3"), db.diary.get(("som", "2")) else never)
      4 => change_loan(edit db, loan => { loan.swaps = [] })
      else => db.items.put("other", Item { kind: :bed, label: "WC-2", note: "" })
    }
  }) == "a swap is saved whole or not at all"

  event: book.Event = each(:noted, :swapped(chair, chair), :swapped(other_chair, other_chair))
  expect broken_rule("admin", db => swap(edit db, event)) == "a swap is saved whole or not at all"
}

// ## Returns

test "a return is dated today, and can only be undone today" {
  var before = sample_state(), returned_on = day(each(99, 100))
  expect is_allowed("ann", db => change_loan(edit db, loan => { loan.returned_on = returned_on }))
    == (returned_on == day(100))

  change_loan(edit before, loan => { loan.returned_on = returned_on })
  expect is_allowed("ann", before, db => change_loan(edit db, loan => { loan.returned_on = none }))
    == (returned_on == day(100))
}

const unsuited_rule =
  "an item only comes back as not suiting within 7 days, in the diary, and for good"

fn handed_over_on(number: Int) -> State {
  var sample = after_a_hand_over()
  change_loan(edit sample, loan => { loan.lent_on = day(number) })
  sample
}

fn return_as_unsuited(
  edit db: State,
  ruled_out: List<Text> = ["chair"],
  event: book.Event = :did_not_suit(chair),
) {
  change_loan(edit db, loan => {
    loan = Loan { ..loan, returned_on: day(100), did_not_suit: true }
  })

  db.requests.put("2", Request { ..request_for("som"), ruled_out })
  write(edit db, event)
}

test "an item only comes back as not suiting within 7 days, in the diary, and for good" {
  expect is_allowed("ann", handed_over_on(93), db => return_as_unsuited(edit db))
  expect broken_rule("ann", handed_over_on(92), db => return_as_unsuited(edit db)) == unsuited_rule
  expect broken_rule(
    "ann",
    handed_over_on(93),
    db => return_as_unsuited(edit db, event: :returned(chair)),
  ) == unsuited_rule

  var before = handed_over_on(93)
  return_as_unsuited(edit before)
  expect broken_rule("admin", before, db => change_loan(edit db, loan => {
    if each(true, false) { loan.returned_on = none } else { loan.did_not_suit = false }
  })) == unsuited_rule
}

// ## Canceling

// Cancels the loan of the first wheelchair.
fn cancel(
  edit db: State,
  author_id: Str = "admin",
  thing: book.Thing = chair,
  note: Str = "Wrong house",
) {
  db.loans.remove("loan")
  entry = Entry { day: day(100), author_id, event: :loan_canceled(thing, day(0)), note }
  db.diary.insert(("som", "3"), Private("som", entry))
}

test "a loan that has come back is only canceled within its guarantee" {
  var before = sample_state(), until = each(99, 100)
  before.loans.put("loan", Loan { ..loan_of("chair", until), returned_on: day(50) })
  expect is_allowed("admin", before, db => cancel(edit db)) == (until == 100)
}

test "a continuing need marks its loan, which then keeps the mark and is never canceled" {
  expect broken_rule("ann", db => {
    write(edit db, :still_needed(chair, day(190)))
    change_loan(edit db, loan => {
      loan = Loan { ..loan, period_began: day(100), own_day: day(190) }
    })
  }) == "a continuing need starts the period again"

  var before = sample_state(), rule = "a loan with a continuing need is never canceled"
  if each(true, false) {
    change_loan(edit before, loan => { loan.period_began = day(1) })
  } else {
    change_loan(edit before, loan => { loan.was_needed = true })
    expect broken_rule("admin", before, db => change_loan(edit db, loan => {
      loan.was_needed = false
    })) == rule
  }

  expect broken_rule("admin", before, db => cancel(edit db)) == rule
}

test "a guarantee never falls below a day that a continuing need gave" {
  var before = sample_state(), until = each(89, 90)
  write(edit before, :still_needed(chair, day(90)))
  before.loans.put("second", loan_of("other", until))
  expect is_allowed("admin", before, db => cancel(edit db)) == (until == 90)
}

test "the diary says who canceled which loan, and why" {
  (author_id, thing, note) =
    each(("ann", chair, "A slip"), ("admin", other_chair, "A slip"), ("admin", chair, " "))
  expect broken_rule("admin", db => cancel(edit db, author_id: author_id, thing: thing, note: note))
    == "the diary says who canceled a loan, and why"
}

test "canceling a loan changes no other loan, and no item" {
  var before = sample_state()
  before.loans.put("second", loan_of("other", until: 90))
  expect broken_rule("admin", before, db => {
    cancel(edit db)
    if each(true, false) {
      set_condition(edit db, "chair", :in_repair)
    } else {
      db.loans.put("second", Loan { ..loan_of("other", until: 90), returned_on: day(100) })
    }
  }) == "canceling a loan changes no other loan, and no item"
}

// ## The line

// Lends Som the second wheelchair, which meets their request for one.
fn lend_other(edit db: State) {
  var loan = loan_of("other", until: 90)
  for (id, request) in db.requests.all().to_list() {
    if request.household_id != "som" or request.kind != :wheelchair { continue }
    db.requests.remove(id)
    loan.met = book.MetRequest { ..met(id), ruled_out: request.ruled_out }
  }

  db.loans.put("new", loan)
}

test "a request joins the end of the line, and is never handed on" {
  var before = sample_state()
  before.requests.insert("2", request_for("som"))
  expect is_allowed("admin", before, db => db.requests.put("3", request_for("dam")))
  expect broken_rule("admin", before, db => db.requests.put("1", request_for("dam")))
    == "a request joins the end of the line"
  expect broken_rule("admin", before, db => db.requests.put("2", request_for("dam"))) == edits_rule
}

const edits_rule = "a request only changes in what it rules out, with an entry in the diary"

test "a list changes with an entry in the diary, and with no other change to the line" {
  var before = sample_state()
  before.requests.insert("1", request_for("som"))
  before.requests.insert("2", request_for("dam"))
  changed = Request { ..request_for("som"), ruled_out: ["other"] }
  expect broken_rule("ann", before, db => db.requests.put("1", changed)) == edits_rule

  (made_on, is_another_added, rule): (Int, Bool, Text?) = each(
    (0, false, none),
    (1, false, some(edits_rule)),
    (0, true, some("ruling items out moves nobody in line")),
  )

  expect broken_rule("admin", before, db => {
    db.requests.put("1", Request { ..changed, made_on: day(made_on) })
    write(edit db, :list_changed([other_chair], []))
    if is_another_added { db.requests.put("3", request_for("noi")) }
  }) == rule
}

test "a request is never met by an item that it rules out" {
  var before = sample_state(), item_id = each("chair", "other")
  before.requests.insert("1", Request { ..request_for("som"), ruled_out: [item_id] })
  broken = broken_rule("admin", before, db => lend_other(edit db))
  expect if item_id == "other" {
    broken == "a request is never met by an item that it rules out"
  } else {
    broken is none
  }
}

test "a request that's met leaves the line" {
  var before = sample_state()
  before.requests.insert("1", request_for("som"))
  before.requests.insert("2", request_for("som", :bed))
  expect is_allowed("ann", before, db => lend_other(edit db))
  expect broken_rule("admin", before, db => {
    db.loans.put("new", loan_of("other", until: 90))
    if each(true, false) { db.requests.remove("2") }
  }) == "a request that's met leaves the line"
}

const places_rule = "a request keeps its place until it's met or withdrawn"

test "a request is only removed with a loan that meets it, or with its withdrawal in the diary" {
  var before = sample_state()
  before.requests.insert("1", request_for("som", :bed))
  expect broken_rule("admin", before, db => db.requests.remove("1")) == places_rule
  expect broken_rule("admin", before, db => {
    db.requests.remove("1")
    db.loans.put("new", loan_of("other", until: 90))
  }) == places_rule

  (kind, household_id): (book.Kind, Str) = each((:bed, "som"), (:walker, "som"), (:bed, "dam"))
  expect is_allowed("admin", before, db => {
    db.requests.remove("1")
    write(edit db, :request_withdrawn(kind), household_id)
  }) == (kind is :bed and household_id == "som")
}

test "a loan meets a request only if it's dated no earlier, whichever item it's of" {
  var before = after_a_return(), made_on = day(each(0, 1, 99))
  before.requests.insert("1", Request { ..request_for("som"), made_on })
  loan = remembering(each("chair", "other"), until: 150)
  if_it_stays = broken_rule("ann", before, db => db.loans.put("new", loan))
  if_it_leaves = broken_rule("ann", before, db => {
    db.loans.put("new", Loan { ..loan, met: book.MetRequest { id: "1", made_on } })
    db.requests.remove("1")
  })

  if made_on == loan.lent_on {
    expect if_it_stays == "a request that's met leaves the line" and if_it_leaves is none
  } else {
    expect if_it_stays is none and if_it_leaves == places_rule
  }
}

test "a household has one place in each line" {
  var before = sample_state()
  before.requests.insert("1", request_for("som"))
  expect is_allowed("ann", before, db => db.requests.put("2", request_for("som", :bed)))
  expect broken_rule("ann", before, db => db.requests.put("2", request_for("som")))
    == "a household has one place in each line"
}

// ## Requests that come back

fn met(id: Str) -> book.MetRequest { book.MetRequest { id, made_on: day(0) } }

test "a loan remembers the request that it met" {
  var before = sample_state(), rule = "a loan remembers the request that it met"
  before.requests.insert("1", request_for("som"))
  expect broken_rule("ann", before, db => {
    db.requests.remove("1")
    remembered: book.MetRequest? = each(
      none,
      some(met("0")),
      some(book.MetRequest { id: "1", made_on: day(1) }),
      some(book.MetRequest { ..met("1"), ruled_out: ["chair"] }),
    )
    db.loans.put("new", Loan { ..loan_of("other", until: 90), met: remembered })
  }) == rule

  expect broken_rule("ann", db => change_loan(edit db, loan => { loan.met = met("0") })) == rule
}

// Som's loan met request 2, and Dam and Noi are waiting on either side of that.
fn after_a_hand_over() -> State {
  var sample = sample_state()
  change_loan(edit sample, loan => { loan.met = met("2") })
  sample.requests.insert("1", request_for("dam"))
  sample.requests.insert("3", request_for("noi"))
  sample
}

const moving_rule = "a loan that's canceled or didn't suit moves nobody else in line"
const restoring_rule = "a loan that's canceled or didn't suit brings back the request that it met"

test "canceling a loan brings back the request that it met, and no other" {
  expect broken_rule("admin", after_a_hand_over(), db => cancel(edit db)) == restoring_rule

  (id, made_on) = each(("2", 0), ("2", 1), ("0", 0), ("4", 0))
  expect is_allowed("admin", after_a_hand_over(), db => {
    cancel(edit db)
    db.requests.put(id, Request { ..request_for("som"), made_on: day(made_on) })
  }) == ((id, made_on) == ("2", 0))

  expect broken_rule("admin", after_a_hand_over(), db => db.requests.put("2", request_for("som")))
    == "a request joins the end of the line"
}

test "canceling brings no request back if the household has since withdrawn, or been lent another" {
  var before = after_a_hand_over()
  if each(true, false) {
    entry = Entry {
      day: day(100),
      author_id: "ann",
      event: :request_withdrawn(:wheelchair),
      note: "",
    }

    before.diary.insert(("som", "since"), Private("som", entry))
  } else {
    before.loans.insert("since", loan_of("other", until: 90))
  }

  expect is_allowed("admin", before, db => cancel(edit db))
  expect broken_rule("admin", before, db => {
    cancel(edit db)
    db.requests.put("2", request_for("som"))
  }) == restoring_rule
}

test "a household gives up a later place for the earlier one, and nobody else moves" {
  var before = after_a_hand_over(), is_another_moved = each(false, true)
  before.requests.insert("4", request_for("som"))
  broken = broken_rule("admin", before, db => {
    cancel(edit db)
    db.requests.put("2", request_for("som"))
    db.requests.remove("4")
    if is_another_moved { db.requests.put("5", request_for("pim")) }
  })

  expect if is_another_moved { broken == moving_rule } else { broken is none }
}

test "the request that comes back rules out whatever it did, and whatever a later one did" {
  var before = after_a_hand_over()
  change_loan(edit before, loan => { loan.met = book.MetRequest { ..met("2"), ruled_out: ["a"] } })
  before.requests.insert("4", Request { ..request_for("som"), ruled_out: ["b"] })
  ruled_out: List<Text> = each(["a", "b"], ["a"], ["b"])
  broken = broken_rule("admin", before, db => {
    cancel(edit db)
    db.requests.put("2", Request { ..request_for("som"), ruled_out })
    db.requests.remove("4")
  })

  expect if ruled_out.size == 2 { broken is none } else { broken == restoring_rule }
}

test "an item that didn't suit is ruled out by the request that it met, and nobody else moves" {
  var before = handed_over_on(93)
  expect broken_rule("ann", before, db => return_as_unsuited(edit db, ruled_out: []))
    == restoring_rule
  expect broken_rule("admin", before, db => {
    return_as_unsuited(edit db)
    db.requests.put("4", request_for("pim"))
  }) == moving_rule

  before.loans.insert("since", loan_of("other", until: 90))
  expect broken_rule("ann", before, db => {
    return_as_unsuited(edit db)
    if each(true, false) { db.requests.remove("2") }
  }) == restoring_rule
}
