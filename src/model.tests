// This plays generated months in a village against both the server and a plain model of NOTES.md,
// which shares no code with it. Days are counted from March 1, 2027.
import calls { Edit, Seen }
import time { Date }
import server/scenarios { TestClient, wait }
import ./access
import ./book { Condition, Contact, Kind }
import ./canceling { Outcome, Place }
import ./equipment { ItemDetails }
import ./helpers { add_item, add_request, invited, list_call, signed_in, swap_call }
import ./households
import ./lending { NewLoan, Verdict }
import ./loans { Version }
import ./main { play }
import ./periods
import ./requests
import ./swapping
import ./waiting

type Who = Int where 0 <= it <= 4    // a household
type Which = Int where 0 <= it <= 5  // an item
type FewDays = Int where 1 <= it <= 6

// Who records it, from the side of the household that it's about.
type By = own_volunteer | coordinator | other_volunteer

type Answer =
  | offers
  | takes_back_offer
  | still_needs
  | gives_back
  | gives_back_broken
  | did_not_suit

type Happening =
  | borrows(By, Who, Which, days_ago: FewDays, is_out_of_turn: Bool)
  | needs_one(By, Who, like: Which)
  | rules_out_or_allows(By, place: Which, Which)
  | stops_waiting(By, place: Which)
  | answers(By, Which, Answer)
  | is_swapped(By, broken: Which, given: Which, is_out_of_turn: Bool)
  | return_is_undone(By, latest_but: Which)
  | date_is_corrected(Which, days_ago: FewDays)
  | loan_is_canceled(By, latest_but: Which)
  | condition_is_set(Which, Condition)
  | changes_volunteer(Who)
  | days_pass(FewDays)
  | period_is_set(like: Which, FewDays)

const labels: List<Text> = ["WC-1", "WC-2", "WC-3", "WK-1", "WK-2", "BED-1"]
const kinds: List<Kind> = [:wheelchair, :wheelchair, :wheelchair, :walker, :walker, :bed]

// ## The model

// `number` counts up, in the order that households asked.
data Asking { number: Int, day: Int, id: Text, ruled_out: List<Which> = [] }

// `met` is the request that it met, until that comes back or the household withdraws from that
// line. `hand_overs` has each item that it has had, with a number that counts up over all loans.
data ModelLoan {
  id: Text,
  who: Who,
  item: Which,
  lent_on: Int,
  is_spare: Bool = false,
  returned_on: Int? = none,
  was_needed: Bool = false,
  did_not_suit: Bool = false,
  met: Asking? = none,
  hand_overs: List<(Which, Int)> = [],
}

// A loan's own day, or the day that a continuing need on it told the household.
data Promise { loan_id: Text, who: Who, kind: Kind, until: Int }

data Model {
  today: Int = 0,
  periods: List<Int> = [3, 2, 4],  // by kind
  volunteers: List<Int> = [0, 1, 0, 1, 0],  // by household
  conditions: List<Condition> = List.filled(6, Condition.usable),  // by item
  loans: List<ModelLoan> = [],  // all that aren't canceled, as they were recorded
  promises: List<Promise> = [],  // those of the same loans, as they were made
  line: List<(Who, Kind)> = [],
  askings: List<Asking> = [],  // one for each in the line
  asked_so_far: Int = 0,
  handed_so_far: Int = 0,
}

fn Model.loan_of(self, item: Which) -> Int? {
  @loans.find_where(loan => loan.item == item and loan.returned_on is none)
}

fn Model.is_on_shelf(self, item: Which) -> Bool {
  @conditions[item] is :usable and @loan_of(item) is none
}

const all_items: List<Which> = [0, 1, 2, 3, 4, 5]

fn Model.shelf(self, kind: Kind) -> List<Which> {
  all_items.filter(item => kinds[item] == kind and @is_on_shelf(item))
}

fn Model.asking(self, who: Who, kind: Kind) -> Asking {
  @askings[@line.find((who, kind)) else never]
}

// This tries every arrangement.
fn Model.can_each_have_one(self, households: [Who], kind: Kind, shelf: [Which]) -> Bool {
  who = households.first() else return true
  shelf.any(item => {
    not @asking(who, kind).ruled_out.has(item)
      and @can_each_have_one(households[1..], kind, shelf.filter(other => other != item))
  })
}

fn Model.met_by(self, shelf: [Which], waiting: [Who], kind: Kind) -> List<Who> {
  var met = List<Who>()
  for who in waiting {
    if @can_each_have_one(met + [who], kind, shelf) { met.push(who) }
  }

  met
}

fn Model.verdict(self, who: Who, item: Which, lent_on: Int) -> Verdict {
  kind = kinds[item]
  meets_request = @line.has((who, kind)) and lent_on >= @asking(who, kind).day
  if meets_request and @asking(who, kind).ruled_out.has(item) { return :ruled_out }

  left = @waiting_for(kind).filter(other => other != who or not meets_request)
  if @is_kept_for(left, item) { :kept } else { :may_go }
}

// Whether the shelf would stop meeting any of those who are `left` in line, without this item.
fn Model.is_kept_for(self, left: [Who], item: Which) -> Bool {
  kind = kinds[item]
  met_before = @met_by(@shelf(kind), @waiting_for(kind), kind)
  met_after = @met_by(@shelf(kind).filter(other => other != item), left, kind)
  left.any(other => met_before.has(other) and not met_after.has(other))
}

fn Model.hand_over(edit self, at: Int, item: Which) {
  @loans[at].item = item
  @loans[at].hand_overs.push((item, @handed_so_far))
  @handed_so_far += 1
}

fn Model.can_undo_return(self, loan: ModelLoan) -> Bool {
  loan.returned_on == @today
    and not loan.did_not_suit
    and @is_on_shelf(loan.item)
    and not @has_had_again(loan)
}

// Whether the household has had this loan's item again since, by a loan or a swap.
fn Model.has_had_again(self, loan: ModelLoan) -> Bool {
  (_, own_number) = loan.hand_overs.last() else never
  @loans.any(other => {
    other.who == loan.who
      and other.hand_overs.any(((item, number)) => item == loan.item and number > own_number)
  })
}

fn Model.waiting_for(self, kind: Kind) -> List<Who> {
  @line.filter(request => request.1 == kind).map(request => request.0)
}

fn latest(promises: [Promise], who: Who, kind: Kind) -> Int? {
  promises.filter(it => (it.who, it.kind) == (who, kind)).map(it => it.until).max()
}

// The last day of the household's guarantee for this loan's kind.
fn Model.last_safe_day(self, loan: ModelLoan) -> Int {
  latest(@promises, loan.who, kinds[loan.item]) else never
}

// What that was when this loan's period began, as if no canceled loan had ever been recorded.
fn Model.stated_day(self, loan: ModelLoan) -> Int {
  own = @promises.find_last_where(it => it.loan_id == loan.id) else never
  latest(@promises[..own + 1], loan.who, kinds[loan.item]) else never
}

fn Model.in_order_of_asking(self, kind: Kind) -> List<ModelLoan> {
  out = @loans.filter(loan => kinds[loan.item] == kind and loan.returned_on is none)
  oldest_first = out.sorted_by(loan => loan.lent_on)
  oldest_first.filter(loan => loan.is_spare) + oldest_first.filter(
    loan => not loan.is_spare and @today > @last_safe_day(loan) and not @line.has((loan.who, kind))
  )
}

// The loans whose guarantees a request can be told the end of.
fn Model.in_order_of_ending(self, kind: Kind) -> List<ModelLoan> {
  out = @loans.filter(loan => kinds[loan.item] == kind and loan.returned_on is none)
  running = out.filter(loan => {
    @last_safe_day(loan) >= @today and not loan.is_spare and not @line.has((loan.who, kind))
  })

  running.sorted_by(loan => loan.lent_on).sorted_by(loan => @last_safe_day(loan))
}

// What each request should point to, in the words of `outline`.
fn Model.steps(self, kind: Kind) -> List<Text> {
  var left = @in_order_of_asking(kind), steps = List<Text>()
  var running = @in_order_of_ending(kind)
  met = @met_by(@shelf(kind), @waiting_for(kind), kind)
  for who in @waiting_for(kind) {
    ruled_out = @asking(who, kind).ruled_out
    suiting = all_items.filter(item => kinds[item] == kind and not ruled_out.has(item))
    if met.has(who) {
      steps.push("shelf")
    } else if left.find_where(loan => loan.who != who and suiting.has(loan.item)) is some(at) {
      steps.push(labels[left.remove(at).item])
    } else if not ruled_out.is_empty() and suiting.all(item => @conditions[item] is :retired) {
      steps.push("nothing suits")
    } else if running.find_where(loan => suiting.has(loan.item)) is some(at) {
      steps.push("until {date(@last_safe_day(running.remove(at)))}")
    } else {
      steps.push("wait")
    }
  }

  steps
}

// The request that this loan would bring back, if it were canceled or didn't suit.
fn Model.request_behind(self, at: Int) -> Asking? {
  loan = @loans[at]
  met = try loan.met
  is_lent_another = @loans[at + 1..].any(later => {
    (later.who, kinds[later.item]) == (loan.who, kinds[loan.item]) and later.lent_on >= met.day
  })

  if is_lent_another { none } else { met }
}

// A household's name, if this person may see it. The volunteers are 0 and 1, and the coordinator 2.
fn Model.name_for(self, person: Int, who: Who) -> Text? {
  if person == 2 or person == @volunteers[who] { "Household {who}" } else { none }
}

fn Model.person(self, by: By, who: Who) -> Int {
  match by {
    :own_volunteer => @volunteers[who]
    :other_volunteer => 1 - @volunteers[who]
    :coordinator => 2
  }
}

// ## Doing the same to both

data Real {
  people: List<TestClient>,
  volunteer_ids: List<Text>,
  homes: List<Text>,
  item_ids: List<Text>,
  versions: List<Version> = [],  // one for each of the model's loans
}

fn Real.admin(self) -> read TestClient { @people[2] }

fn date(day: Int) -> Date { Date.of(2027, 3, 1)?.plus_days(day) else never }

fn borrow(
  edit model: Model,
  edit real: Real,
  by: By,
  who: Who,
  item: Which,
  lent_on: Int,
  is_out_of_turn: Bool,
) {
  kind = kinds[item]
  call = Server.lending.lend(NewLoan {
    household_id: real.homes[who],
    item_id: real.item_ids[item],
    lent_on: date(lent_on),
    is_out_of_turn,
  })

  (user, verdict) = (copy real.people[model.person(by, who)], model.verdict(who, item, lent_on))
  if by is :other_volunteer
      or not model.is_on_shelf(item)
      or not (verdict is :may_go or (verdict is :kept and by is :coordinator and is_out_of_turn)) {
    expect user.send(call) fails e and e.kind is :forbidden | :invalid
    return
  }

  lent = user.send(call)
  version = (user.send(Server.loans.of_household(real.homes[who])).last() else never).version
  loan = ModelLoan { id: version.id, who, item, lent_on }
  real.versions.push(version)
  model.loans.push(loan)
  model.hand_over(model.loans.size - 1, item)
  until = lent_on + model.periods[Int(kind)]
  model.promises.push(Promise { loan_id: loan.id, who, kind, until })
  expect lent.guaranteed_until == date(model.last_safe_day(loan))

  if model.line.find((who, kind)) is some(at) and lent_on >= model.askings[at].day {
    model.loans[model.loans.size - 1].met = model.askings[at]
    leave_line(edit model, at)
  }

  expect lent.is_still_waiting == model.line.has((who, kind))
}

fn leave_line(edit model: Model, at: Int) { _ = (model.line.remove(at), model.askings.remove(at)) }

fn join_line(edit model: Model, real: Real, by: By, who: Who, kind: Kind) {
  user = copy real.people[model.person(by, who)]
  if by is :other_volunteer or model.line.has((who, kind)) {
    expect add_request(user, real.homes[who], kind) fails e and e.kind is :forbidden | :invalid
    return
  }

  id = add_request(user, real.homes[who], kind)
  model.line.push((who, kind))
  model.askings.push(Asking { number: model.asked_so_far, day: model.today, id })
  model.asked_so_far += 1
}

fn rejoin_line(edit model: Model, who: Who, kind: Kind, take met: Asking) {
  if model.line.find((who, kind)) is some(later_place) {
    met.ruled_out += model.askings[later_place].ruled_out.filter(it => not met.ruled_out.has(it))
    leave_line(edit model, later_place)
  }

  ahead = model.askings.count(other => other.number < met.number)
  model.line.insert(ahead, (who, kind))
  model.askings.insert(ahead, met)
}

// This does nothing if nobody has that place.
fn rule_out_or_allow(edit model: Model, real: Real, by: By, place: Int, item: Which) {
  (who, kind) = model.line.get(place) else return
  Asking { id, ruled_out: was, .. } = copy model.askings[place]
  now = if was.has(item) { was.filter(other => other != item) } else { was + [item] }
  shown = real.admin().send(Server.waiting.requests()).first_where(it => it.id == id) else never
  call = list_call(id, shown.ruled_out.map(it => it.id), now.map(it => real.item_ids[it]))
  is_allowed =
    by is not :other_volunteer and kinds[item] == kind and model.conditions[item] != :retired
  if sends(real.people[model.person(by, who)], call, is_allowed) {
    model.askings[place].ruled_out = now
  }
}

// Expects the call to succeed if it's allowed, and to be turned down otherwise. Returns
// `is_allowed`.
fn sends<T: Owned>(user: TestClient, call: calls.ExportCall<T>, is_allowed: Bool) -> Bool {
  if is_allowed {
    _ = user.send(call)
  } else {
    expect user.send(call) fails e and e.kind is :forbidden | :invalid
  }

  is_allowed
}

// This does nothing if the item isn't out.
fn answer(edit model: Model, edit real: Real, by: By, item: Which, said: Answer) {
  at = model.loan_of(item) else return
  var loan = model.loans[at]
  (user, seen) = (copy real.people[model.person(by, loan.who)], Seen.of(real.versions[at]))
  is_theirs = by is not :other_volunteer
  match said {
    :offers => {
      if not sends(user, Server.loans.record_offer(seen), is_theirs and not loan.is_spare) {
        return
      }

      loan.is_spare = true
    }
    :takes_back_offer => {
      if not sends(user, Server.loans.withdraw_offer(seen), is_theirs and loan.is_spare) { return }
      loan.is_spare = false
    }
    :still_needs => {
      could_be_asked = loan.is_spare or model.today > model.stated_day(loan)
      if not sends(user, Server.loans.record_need(seen), is_theirs and could_be_asked) { return }
      until = max(model.last_safe_day(loan), model.today + model.periods[Int(kinds[item])])
      model.promises.push(Promise { loan_id: loan.id, who: loan.who, kind: kinds[item], until })
      loan.is_spare = false
      loan.was_needed = true
    }
    :gives_back | :gives_back_broken => {
      is_broken = said is :gives_back_broken
      if not sends(user, Server.loans.record_return(seen, "", is_broken), is_theirs) { return }
      loan.returned_on = model.today
      if is_broken { model.conditions[item] = :in_repair }
    }
    :did_not_suit => {
      comes_back = if model.today - loan.lent_on <= 7 { model.request_behind(at) } else { none }
      call = Server.loans.record_return(seen, "", false, true)
      if not sends(user, call, is_theirs and comes_back is not none) { return }
      var met = comes_back else never
      if not met.ruled_out.has(item) { met.ruled_out.push(item) }
      rejoin_line(edit model, loan.who, kinds[item], met)
      loan = ModelLoan { ..loan, returned_on: model.today, did_not_suit: true, met: none }
    }
  }

  model.loans[at] = loan
  real.versions[at].revision += 1
}

// This does nothing if the broken item isn't out.
fn swap(
  edit model: Model,
  edit real: Real,
  by: By,
  broken: Which,
  given: Which,
  is_out_of_turn: Bool,
) {
  at = model.loan_of(broken) else return
  (who, kind) = (model.loans[at].who, kinds[broken])
  choices = real.admin().send(Server.swapping.choices(real.versions[at].id))
  expect choices.map(it => (it.thing.label, it.is_kept)) == model.shelf(kind).map(item => {
    (labels[item], model.is_kept_for(model.waiting_for(kind), item))
  })

  is_allowed = by is not :other_volunteer
    and model.shelf(kind).has(given)
    and ((by is :coordinator and is_out_of_turn)
      or not model.is_kept_for(model.waiting_for(kind), given))
  call = swap_call(Seen.of(real.versions[at]), real.item_ids[given], is_out_of_turn: is_out_of_turn)
  if not sends(real.people[model.person(by, who)], call, is_allowed) { return }

  model.hand_over(at, given)
  model.loans[at].is_spare = false
  model.conditions[broken] = :in_repair
  real.versions[at].revision += 1
}

fn undo_return(edit model: Model, edit real: Real, by: By, latest_but: Int) {
  var returned = List<Int>()
  for i, loan in reverse model.loans {
    if loan.returned_on is not none { returned.push(i) }
  }

  if returned.is_empty() { return }

  at = returned[latest_but % returned.size]
  loan = copy model.loans[at]
  is_allowed = by is not :other_volunteer and model.can_undo_return(loan)
  call = Server.loans.undo_return(Seen.of(real.versions[at]))
  if sends(real.people[model.person(by, loan.who)], call, is_allowed) {
    model.loans[at].returned_on = none
    real.versions[at].revision += 1
  }
}

// The server only agrees if it has worked out the same outcome as the model.
fn cancel(edit model: Model, edit real: Real, by: By, latest_but: Int) {
  if model.loans.is_empty() { return }
  at = model.loans.size - 1 - latest_but % model.loans.size
  loan = copy model.loans[at]
  (who, kind) = (loan.who, kinds[loan.item])
  promises_left = model.promises.filter(it => it.loan_id != loan.id)

  comes_back = model.request_behind(at)
  place: Place = match comes_back {
    some(met) => :regained(date(met.day))
    none => if model.line.has((who, kind)) { :unchanged } else { :not_waiting }
  }

  guaranteed_until = latest(promises_left, who, kind).map(date)
  outcome = Outcome { version: real.versions[at], guaranteed_until, place }
  is_allowed = by is :coordinator
    and not loan.was_needed
    and (loan.returned_on is none or model.stated_day(loan) >= model.today)
  call = Server.canceling.cancel(Seen.of(outcome), "A slip")
  if not sends(real.people[model.person(by, who)], call, is_allowed) { return }

  model.promises = promises_left
  _ = (model.loans.remove(at), real.versions.remove(at))
  if comes_back is some(met) { rejoin_line(edit model, who, kind, met) }
}

fn happen(edit model: Model, edit real: Real, happening: Happening) {
  match happening {
    :borrows(by, who, item, days_ago, is_out_of_turn) =>
      borrow(edit model, edit real, by, who, item, model.today - days_ago + 1, is_out_of_turn)
    :needs_one(by, who, like) => join_line(edit model, real, by, who, kinds[like])
    :rules_out_or_allows(by, place, item) => rule_out_or_allow(edit model, real, by, place, item)
    :stops_waiting(by, place) => if model.line.get(place) is some((who, kind)) {
      call = Server.requests.withdraw(model.askings[place].id)
      if sends(real.people[model.person(by, who)], call, by is not :other_volunteer) {
        leave_line(edit model, place)
        for edit loan in model.loans {
          if (loan.who, kinds[loan.item]) == (who, kind) { loan.met = none }
        }
      }
    }
    :answers(by, item, said) => answer(edit model, edit real, by, item, said)
    :is_swapped(by, broken, given, is_out_of_turn) =>
      swap(edit model, edit real, by, broken, given, is_out_of_turn)
    :return_is_undone(by, latest_but) => undo_return(edit model, edit real, by, latest_but)
    :date_is_corrected(item, days_ago) => if model.loan_of(item) is some(at) {
      (was, line_size) = (copy model.loans[at], model.line.size)
      promised = model.last_safe_day(was)
      answer(edit model, edit real, :coordinator, item, :gives_back)
      borrow(edit model, edit real, :coordinator, was.who, item, was.lent_on - days_ago, true)

      // The harms that must never happen, as the server itself tells them.
      corrected =
        real.admin().send(Server.loans.of_household(real.homes[was.who])).last() else never
      expect corrected.guaranteed_until >= date(promised)
      expect real.admin().send(Server.waiting.requests()).size == line_size
    }
    :loan_is_canceled(by, latest_but) => cancel(edit model, edit real, by, latest_but)
    :condition_is_set(item, condition) => {
      was = ItemDetails { label: labels[item], note: "", condition: model.conditions[item] }
      call =
        Server.equipment.update(real.item_ids[item], Edit.of(was, ItemDetails { ..was, condition }))
      if sends(real.admin(), call, condition is :usable or model.loan_of(item) is none) {
        model.conditions[item] = condition
      }
    }
    :changes_volunteer(who) => {
      was = model.volunteers[who]
      change = Edit.of(real.volunteer_ids[was], real.volunteer_ids[1 - was])
      _ = real.admin().send(Server.households.reassign(real.homes[who], change))
      model.volunteers[who] = 1 - was
    }
    :days_pass(days) => {
      wait(24h * days, jumps: 1)
      model.today += days

      // A session lasts only so long.
      real.people = [signed_in("ann"), signed_in("bo"), signed_in("admin")]
    }
    :period_is_set(like, days) => {
      kind = kinds[like]
      _ = real.admin().send(Server.periods.set(kind, Edit.of(model.periods[Int(kind)], days)))
      model.periods[Int(kind)] = days
    }
  }
}

// ## Comparing them

fn compare(model: Model, user: TestClient, person: Int) {
  (listed, order) =
    (user.send(Server.waiting.requests()), user.send(Server.waiting.order_of_asking()))
  for kind in Kind.all {
    line = listed.filter(request => request.kind == kind)
    expect line.map(request => name_in(request.household))
      == model.waiting_for(kind).map(who => model.name_for(person, who))
    expect line.map(request => (request.id, request.days_waited))
      == model.waiting_for(kind).map(who => {
        asking = model.asking(who, kind)
        (asking.id, model.today - asking.day)
      })

    expect line.map(request => request.ruled_out.map(it => it.label).sorted())
      == model.waiting_for(kind).map(who => {
        may_see = model.name_for(person, who) is not none
        model.asking(who, kind).ruled_out.filter(_ => may_see).map(item => labels[item]).sorted()
      })

    expect line.map(request => outline(request.step)) == model.steps(kind)

    to_ask = order.filter(
      it => it.borrowing.loan.thing.kind == kind and it.standing is :offered | :unguaranteed
    )
    expect to_ask.map(it => it.borrowing.loan.thing.label)
      == model.in_order_of_asking(kind).map(loan => labels[loan.item])
  }

  for item, shown in user.send(Server.equipment.list()) {
    which = Which.of(item) else never
    expect shown.details.condition == model.conditions[which]
    expect (shown.whereabouts is :on_shelf) == model.is_on_shelf(which)
    at = model.loan_of(which) else continue
    expected = model.loans[at]
    last_safe_day = model.last_safe_day(expected)
    expect shown.whereabouts is :lent(household, loan)
      and name_in(household) == model.name_for(person, expected.who)
      and (loan.lent_on, loan.guaranteed_until, loan.offered_on is not none)
        == (date(expected.lent_on), date(last_safe_day), expected.is_spare)
  }
}

fn compare_hand_over(model: Model, real: Real, who: Who) {
  choices = real.admin().send(Server.lending.choices(real.homes[who]))
  expect choices.map(it => (it.thing.label, it.verdict, it.verdict_if_earlier))
    == all_items.filter(item => model.is_on_shelf(item)).map(item => {
      (labels[item], model.verdict(who, item, model.today), model.verdict(who, item, -1))
    })
}

fn compare_returns(model: Model, real: Real) {
  for who in Set.of(model.loans.filter(it => it.returned_on == model.today).map(it => it.who)) {
    offered = real.admin().send(Server.loans.returned_today(real.homes[who])).map(it => it.version)
    for at, loan in model.loans {
      expect offered.has(real.versions[at]) == (loan.who == who and model.can_undo_return(loan))
    }
  }
}

fn name_in(household: access.ShownHousehold) -> Text? { household.own?.contact.name }

fn outline(step: waiting.ShownStep) -> Text {
  match step {
    :take_from_shelf => "shelf"
    :ask(borrowing) => borrowing.loan.thing.label
    :wait(some(day)) => "until {day}"
    :wait(none) => "wait"
    :nothing_suits => "nothing suits"
  }
}

fn set_up(model: Model) -> Real {
  (admin, (ann, ann_id), (bo, bo_id)) = (signed_in("admin"), invited("ann"), invited("bo"))
  volunteer_ids: List<Text> = [ann_id, bo_id]
  for kind in Kind.all {
    change: Edit<book.Days> =
      Edit.of(admin.send(Server.periods.days(kind)), model.periods[Int(kind)])
    _ = admin.send(Server.periods.set(kind, change))
  }

  homes = List.filled_by(5, who => {
    admin.send(
      Server.households.add(
        Contact { name: "Household {who}" },
        volunteer_ids[model.volunteers[who]],
      )
    )
  })

  item_ids = List.filled_by(6, item => add_item(admin, labels[item], kinds[item]))
  Real { people: [ann, bo, admin], volunteer_ids, homes, item_ids }
}

// Each run starts with the shelf empty and households waiting, since that's when anyone is asked.
const opening: List<Happening> = [
  :borrows(:own_volunteer, 0, 0, 6, false),
  :borrows(:own_volunteer, 1, 1, 4, false),
  :borrows(:coordinator, 2, 2, 1, false),
  :borrows(:own_volunteer, 0, 3, 2, false),
  :borrows(:own_volunteer, 3, 4, 5, false),
  :borrows(:own_volunteer, 1, 5, 6, false),
  :needs_one(:own_volunteer, 3, 0),
  :needs_one(:own_volunteer, 4, 0),
  :needs_one(:coordinator, 4, 3),
]

fn play_out(happenings: [Happening]) {
  play(() => {
    var model = Model {}, real = set_up(model)
    for i, happening in opening + happenings {
      happen(edit model, edit real, happening)
      compare(model, real.people[i % 3], i % 3)
      compare_hand_over(model, real, Who.of(i % 5) else never)
      compare_returns(model, real)
    }
  })
}

test "the server does what the model does, after every step" (happenings: [Happening; 60])
    with scenarios {
  set_time_limit(5m)
  play_out(happenings)
}

type Chair = Int where 0 <= it <= 2

// Generated months seldom have a shelf to share out. These are all about wheelchairs, and are
// mostly allowed.
type Fitting =
  | asks(Who)
  | changes_list(place: Who, Chair)
  | is_lent(Who, Chair, is_out_of_turn: Bool)
  | comes_back(Chair, did_not_suit: Bool)
  | is_canceled(latest_but: Chair)
  | days_pass(FewDays)

fn as_happening(fitting: Fitting) -> Happening {
  match fitting {
    :asks(who) => :needs_one(:own_volunteer, who, 0)
    :changes_list(place, chair) => :rules_out_or_allows(:own_volunteer, place, chair)
    :is_lent(who, chair, is_out_of_turn) => :borrows(:coordinator, who, chair, 1, is_out_of_turn)
    :comes_back(chair, true) => :answers(:own_volunteer, chair, :did_not_suit)
    :comes_back(chair, false) => :answers(:own_volunteer, chair, :gives_back)
    :is_canceled(latest_but) => :loan_is_canceled(:coordinator, latest_but)
    :days_pass(days) => :days_pass(days)
  }
}

test "the server and the model agree on which wheelchairs suit whom" (fittings: [Fitting; 50])
    with scenarios {
  set_time_limit(5m)
  start: List<Fitting> = [
    :comes_back(0, false), :comes_back(1, false), :comes_back(2, false),
    :asks(0), :asks(1), :changes_list(0, 2), :changes_list(1, 0),
  ]

  play_out((start + fittings).map(as_happening))
}

// Nor do they often have a wheelchair to swap for. Here two households pass the three between
// their loans, and each that breaks is mended at once.
type Mending =
  | asks(is_first: Bool, rules_out: Chair)
  | is_lent(is_first: Bool, Chair)
  | is_swapped(By, Chair, is_for_next: Bool)
  | answers(Chair, Answer)
  | comes_back_and_one_is_undone(Chair, latest_but: Chair)
  | is_canceled(latest_but: Chair)
  | days_pass(FewDays)

fn as_happenings(mending: Mending) -> List<Happening> {
  match mending {
    :asks(is_first, chair) => [
      :needs_one(:own_volunteer, if is_first { 0 } else { 1 }, 0),
      :rules_out_or_allows(:own_volunteer, 0, chair),
    ]
    :is_lent(is_first, chair) => [
      :borrows(:coordinator, if is_first { 0 } else { 1 }, chair, 1, true),
    ]
    :is_swapped(by, chair, is_for_next) => [
      :is_swapped(by, chair, all_items[(chair + if is_for_next { 1 } else { 2 }) % 3], true),
      :condition_is_set(chair, :usable),
    ]
    :answers(chair, said) => [
      :answers(:own_volunteer, chair, said),
      :condition_is_set(chair, :usable),
    ]
    :comes_back_and_one_is_undone(chair, latest_but) => [
      :answers(:own_volunteer, chair, :gives_back),
      :return_is_undone(:own_volunteer, latest_but),
    ]
    :is_canceled(latest_but) => [:loan_is_canceled(:coordinator, latest_but)]
    :days_pass(days) => [:days_pass(days)]
  }
}

test "the server and the model agree on swaps, and on what's recorded after them" (
  mendings: [Mending; 40],
) with scenarios {
  set_time_limit(5m)
  start: List<Happening> = [
    :stops_waiting(:own_volunteer, 0), :stops_waiting(:own_volunteer, 0),
    :answers(:own_volunteer, 2, :gives_back), :is_swapped(:own_volunteer, 0, 2, false),
    :condition_is_set(0, :usable),
  ]

  play_out(start + mendings.flat_map(as_happenings))
}

// Nor do they often cancel a loan whose day another was told. Here one household has every
// wheelchair, and its loans are corrected and canceled in any order.
type Slip =
  | is_lent(Chair, days_ago: FewDays)
  | is_corrected(Chair, days_ago: FewDays)
  | answers(Chair, Answer)
  | return_is_undone(latest_but: Chair)
  | is_canceled(latest_but: Which)
  | period_is_set(FewDays)
  | a_day_passes

fn slip_as_happening(slip: Slip) -> Happening {
  match slip {
    :is_lent(chair, days_ago) => :borrows(:coordinator, 0, chair, days_ago, true)
    :is_corrected(chair, days_ago) => :date_is_corrected(chair, days_ago)
    :answers(chair, :gives_back_broken) => :answers(:own_volunteer, chair, :still_needs)
    :answers(chair, said) => :answers(:own_volunteer, chair, said)
    :return_is_undone(latest_but) => :return_is_undone(:own_volunteer, latest_but)
    :is_canceled(latest_but) => :loan_is_canceled(:coordinator, latest_but)
    :period_is_set(days) => :period_is_set(0, days)
    :a_day_passes => :days_pass(1)
  }
}

test "the server and the model agree on the guarantee that corrections and cancelings leave" (
  slips: [Slip; 40],
) with scenarios {
  set_time_limit(5m)
  start: List<Happening> = [
    :answers(:own_volunteer, 1, :gives_back), :answers(:own_volunteer, 2, :gives_back),
    :borrows(:coordinator, 0, 1, 1, true), :borrows(:coordinator, 0, 2, 6, true),
  ]

  play_out(start + slips.map(slip_as_happening))
}

// Generated months seldom have two returns of one item on the same day.
test "the server and the model agree on a day of corrections, returns and second thoughts"
    with scenarios {
  play_out([
    :needs_one(:own_volunteer, 0, 0),
    :date_is_corrected(0, 3),
    :answers(:own_volunteer, 0, :still_needs),
    :date_is_corrected(0, 2),
    :answers(:own_volunteer, 0, :gives_back),
    :return_is_undone(:own_volunteer, 2),
    :return_is_undone(:own_volunteer, 1),
    :return_is_undone(:own_volunteer, 0),
  ])
}

test "the server and the model agree on who still waits after a loan of any item, from any day"
    with scenarios {
  play_out([
    :needs_one(:own_volunteer, 0, 0),
    :answers(:own_volunteer, 0, :gives_back),
    :answers(:own_volunteer, 1, :gives_back),
    :borrows(:coordinator, 0, each(0, 1), each(1, 2), true),
  ])
}

// Generated months seldom cancel a loan that met a request, so this does it after each thing that
// could have happened since.
test "the server and the model agree on which requests come back" with scenarios {
  since: List<Happening> = each(
    [],
    [:days_pass(1), :needs_one(:own_volunteer, 3, 0)],
    [:needs_one(:own_volunteer, 3, 0), :stops_waiting(:own_volunteer, 2)],
    [:needs_one(:own_volunteer, 3, 0), :borrows(:coordinator, 3, 1, 1, true)],
    [:borrows(:coordinator, 3, 1, 1, true)],
    [:borrows(:coordinator, 3, 1, 2, true)],
    [:borrows(:own_volunteer, 4, 1, 1, false)],
    [:answers(:own_volunteer, 0, :offers), :answers(:own_volunteer, 0, :still_needs)],
    [:answers(:own_volunteer, 0, :gives_back), :days_pass(4)],
    [:answers(:own_volunteer, 0, :did_not_suit), :rules_out_or_allows(:own_volunteer, 0, 0)],
    [:answers(:own_volunteer, 0, :did_not_suit), :borrows(:own_volunteer, 3, 1, 1, false)],
  )

  hand_over: List<Happening> = [
    :answers(:own_volunteer, 0, :gives_back),
    :answers(:own_volunteer, 1, :gives_back),
    :borrows(:own_volunteer, 3, 0, 1, false),
  ]

  play_out(
    hand_over
      + since
      + [:loan_is_canceled(:coordinator, each(0, 1)), :loan_is_canceled(:coordinator, 0)]
  )
}
