// This plays generated months in a village against both the server and a plain model of the rules,
// which shares no code with it. Days are counted from March 1, 2027.
import calls { Edit }
import time { Date }
import server/scenarios { TestClient, wait }
import ./account { signed_in }
import ./equipment { add_item }
import ./households { add_household }
import ./lending { NewLoan }
import ./loans { seen_loan }
import ./main { play }
import ./periods
import ./requests { add_request }
import ./waiting

type Who = Int where 0 <= it <= 5
type FewDays = Int where 1 <= it <= 6

type Happening =
  | borrows(Who, days_ago: FewDays)
  | needs_one(Who)
  | offers(Who)
  | still_needs(Who)
  | gives_back(Who)
  | days_pass(FewDays)
  | period_is_set(FewDays)

data ModelLoan { who: Who, label: Text, lent_on: Int, last_safe_day: Int, is_spare: Bool = false }

data Model {
  today: Int = 0,
  period: Int = 3,
  shelf: List<Text> = ["A", "B", "C"],
  loans: List<ModelLoan> = [],
  line: List<Who> = [],
}

// What each request should point to: "shelf", an item's label, or "wait".
fn Model.expected(self) -> List<Text> {
  oldest_first = @loans.sorted_by(loan => loan.lent_on)
  var left = oldest_first.filter(loan => loan.is_spare) + oldest_first.filter(
    loan => not loan.is_spare and @today > loan.last_safe_day and not @line.has(loan.who)
  )

  var steps = List<Text>()
  for i, who in @line {
    if i < @shelf.size {
      steps.push("shelf")
    } else if left.find_where(loan => loan.who != who) is some(at) {
      steps.push(left.remove(at).label)
    } else {
      steps.push("wait")
    }
  }

  steps
}

data Real { admin: TestClient, homes: List<Text>, item_ids: Map<Text, Text> }

fn Real.steps(self) -> List<Text> {
  @admin.send(Server.waiting.requests()).map(request => match request.step {
    :take_from_shelf => "shelf"
    :ask(borrowing) => borrowing.loan.thing.label
    :wait(_) => "wait"
  })
}

fn borrow(edit model: Model, real: Real, who: Who, days_ago: Int) {
  label = copy (model.shelf.last() else return)
  lent_on = model.today - days_ago
  call = Server.lending.lend(NewLoan {
    household_id: real.homes[who],
    item_id: real.item_ids.get(label) else never,
    lent_on: Date.of(2027, 3, 1)?.plus_days(lent_on) else never,
  })

  is_their_turn = (model.line.find(who) else model.line.size) < model.shelf.size
  expect (real.admin.send(call) fails _) != is_their_turn
  if not is_their_turn { return }
  _ = model.shelf.pop()
  model.line.retain(other => other != who)
  model.loans.push(ModelLoan { who, label, lent_on, last_safe_day: lent_on + model.period })
}

// Each of these is about the household's first loan, and does nothing if it has none.
fn answer(edit model: Model, real: Real, who: Who, happening: Happening) {
  at = model.loans.find_where(loan => loan.who == who) else return
  (loan, seen) = (copy model.loans[at], seen_loan(real.admin, real.homes[who]))
  match happening {
    :offers(_) => {
      expect (real.admin.send(Server.loans.record_offer(seen)) fails _) == loan.is_spare
      model.loans[at].is_spare = true
    }
    :still_needs(_) => {
      could_be_asked = loan.is_spare or model.today > loan.last_safe_day
      expect (real.admin.send(Server.loans.record_need(seen)) fails _) != could_be_asked
      last_safe_day = max(loan.last_safe_day, model.today + model.period)
      if could_be_asked {
        model.loans[at] = ModelLoan { ..loan, last_safe_day, is_spare: false }
      }
    }
    else => {
      real.admin.send(Server.loans.record_return(seen))
      model.shelf.push(model.loans.remove(at).label)
    }
  }
}

fn happen(edit model: Model, real: Real, happening: Happening) {
  match happening {
    :borrows(who, days_ago) => borrow(edit model, real, who, days_ago - 1)
    :needs_one(who) => {
      expect (add_request(real.admin, real.homes[who]) fails _) == model.line.has(who)
      if not model.line.has(who) { model.line.push(who) }
    }
    :offers(who) | :still_needs(who) | :gives_back(who) => answer(edit model, real, who, happening)
    :days_pass(days) => {
      wait(24h * days, jumps: 1)
      model.today += days
    }
    :period_is_set(days) => {
      _ = real.admin.send(Server.periods.set(:wheelchair, Edit.of(model.period, days)))
      model.period = days
    }
  }
}

// Each run starts with the shelf empty and two households waiting, since that's when anyone is
// asked.
const opening: List<Happening> = [
  :borrows(0, 6), :borrows(1, 4), :borrows(2, 1), :needs_one(4), :needs_one(5),
]

test "the server suggests what the model does, after every step" (happenings: [Happening; 30])
    with scenarios {
  set_time_limit(5m)
  play(() => {
    var model = Model {}, admin = signed_in("admin")
    _ = admin.send(Server.periods.set(:wheelchair, Edit.of(90, model.period)))
    homes = List.filled_by(6, who => add_household(admin, "Household {who}"))
    item_ids = Map.of(model.shelf, label => (copy label, add_item(admin, label)))
    for happening in opening + happenings {
      // A session lasts only so long, so the coordinator signs in again after days have passed.
      real = Real { admin, homes, item_ids }
      happen(edit model, real, happening)
      expect real.steps() == model.expected()
      if happening is :days_pass(_) { admin = signed_in("admin") }
    }
  })
}
