// Days are given by their numbers, and today is day 100.

fn loan(household_id: Str, lent_on: Int, until: Int, is_offered: Bool = false) -> Candidate {
  Candidate {
    loan_id: "loan of {household_id}",
    household_id,
    item_id: "item of {household_id}",
    lent_on: Date.from_day_number(lent_on),
    guaranteed_until: Date.from_day_number(until),
    is_offered,
  }
}

// Names each step, by the household that's asked if there is one.
fn outline(waiting: List<Text>, loans: [Candidate], on_shelf: Size = 0) -> List<Text> {
  line = List.filled_by(waiting.size, i => Need {
    household_id: waiting[i],
    ruled_out: [],
    is_met_by_shelf: i < on_shelf,
  })

  plan(line, loans, Date.from_day_number(100)).map(step => match step {
    :take_from_shelf => "shelf"
    :ask(chosen) => chosen.household_id
    :wait => "wait"
  })
}

test "offers come first, then the oldest loans, and a guaranteed one never does" {
  loans = [
    loan("newer", lent_on: 20, until: 50),
    loan("new offer", lent_on: 95, until: 185, is_offered: true),
    loan("oldest but renewed", lent_on: 0, until: 150),
    loan("older", lent_on: 10, until: 99),
    loan("old offer", lent_on: 90, until: 180, is_offered: true),
  ]

  expect outline(["a", "b", "c", "d", "e"], loans)
    == ["old offer", "new offer", "older", "newer", "wait"]
}

test "a guarantee covers its last day" {
  expect outline(["a"], [loan("som", lent_on: 0, until: 100)]) == ["wait"]
  expect outline(["a"], [loan("som", lent_on: 0, until: 99)]) == ["som"]
}

test "the shelf is used before anyone is asked" {
  loans = [loan("som", lent_on: 0, until: 10, is_offered: true)]
  expect outline(["a"], loans, on_shelf: 3) == ["shelf"]
  expect outline(["a", "b"], loans, on_shelf: 1) == ["shelf", "som"]
}

test "of two loans from the same day, the one that was recorded first is asked about" {
  loans = [loan("som", lent_on: 5, until: 10), loan("dam", lent_on: 5, until: 10)]
  expect outline(["a", "b"], loans) == ["som", "dam"]
}

test "a household that's waiting for a second is asked only if it offered, and never for itself" {
  expect outline(["a", "som"], [loan("som", lent_on: 0, until: 10)]) == ["wait", "wait"]
  expect outline(["som", "a"], [loan("som", lent_on: 0, until: 10, is_offered: true)])
    == ["wait", "som"]
}

test "with nobody waiting or nothing lent, nobody is asked" {
  expect outline([], [loan("som", lent_on: 0, until: 10)]).is_empty()
  expect outline(["a"], []) == ["wait"]
}

test "the order that's shown is the one in which a long line would have them asked" (
  drawn: List<(u8, u8, Bool)>,
) {
  var loans = List<Candidate>(), waiting = List<Text>()
  for i, (lent_on, until, is_offered) in drawn {
    loans.push(loan("borrower {i}", Int(lent_on) % 8, Int(until), is_offered))
    waiting.push("waiting {i}")
  }

  asked = outline(waiting, loans).filter(name => name != "wait")
  shown = in_order(loans, waiting, Date.from_day_number(100)).map(it => it.household_id)
  expect shown[..asked.size] == asked
}
