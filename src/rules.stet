// The rules that every change has to follow, whichever mutation made it. Each compares the State
// before the change with the State after it. state.stet names them and enforces them.
import time { Date }
import unicode
import server/private_rows { Private }
import ../share/days { period_end }
import ./book { Entry, Event, Item, Kind, Loan, MetRequest, Request, Requests, Thing, label_key }
import ./promises
import ./shelf
import ./state { State }

// Whoever is making the change.
pub data Author { id: Text, is_coordinator: Bool }

// ## Who may change what

pub fn may_change_names(before: State, after: State, author: Author) -> Bool {
  author.is_coordinator or after.names.all_old_rows(before.names, _ => false)
}

pub fn may_add_names(before: State, after: State, author: Author) -> Bool {
  author.is_coordinator or after.names.all_changes(before.names, (_, was, _) => was is not none)
}

pub fn may_set_periods(before: State, after: State, author: Author) -> Bool {
  author.is_coordinator or after.periods == before.periods
}

// All that a volunteer can do to an item is say that it needs repair.
pub fn may_change_items(before: State, after: State, author: Author) -> Bool {
  author.is_coordinator or after.items.all_changes(before.items, (_, old_item, new_item) => {
    old_item is some(was) and new_item == Item { ..was, condition: :in_repair }
  })
}

pub fn may_change_households(before: State, after: State, author: Author) -> Bool {
  author.is_coordinator
    or after.households.all_changes(before.households, (_, old_row, new_row) => {
      (old_row?.owner else author.id) == author.id and (new_row?.owner else author.id) == author.id
    })
}

pub fn may_record(before: State, after: State, author: Author) -> Bool {
  own_loans = after.loans.all_changes(before.loans, (_, old_loan, new_loan) => {
    acts_for(before, author, old_loan?.household_id)
      and acts_for(before, author, new_loan?.household_id)
  })

  own_requests = after.requests.all_changes(before.requests, (_, old_request, new_request) => {
    acts_for(before, author, old_request?.household_id)
      and acts_for(before, author, new_request?.household_id)
  })

  own_diaries = after.diary.all_changes(before.diary, (key, _, entry) => {
    entry?.owner == key.0 and acts_for(before, author, key.0)
  })

  own_loans and own_requests and own_diaries
}

// A volunteer's loan or swap never costs a request that's still waiting its item from the shelf.
pub fn may_lend(before: State, after: State, author: Author) -> Bool {
  author.is_coordinator or after.loans.all_changes(before.loans, (_, old_loan, new_loan) => {
    loan = new_loan else return true
    if old_loan?.item_id == loan.item_id { return true }
    still_met = met_by_shelf(after, loan.kind)
    met_by_shelf(before, loan.kind).all(id => still_met.has(id) or not after.requests.has(id))
  })
}

// This reads the rows itself, so that a mistake in line.stet can't change the rule too. It does
// share shelf.stet, which is proved to do what promises.stet says.
fn met_by_shelf(db: State, kind: Kind) -> List<Text> {
  claim every id: Text { result.has(id) == promises.is_met_by_shelf(db, kind, id) }

  waiting = db.requests.all().to_list().filter(((_, request)) => request.kind == kind)
  free = db.items.all().to_list().filter(((id, item)) => {
    item.kind == kind and item.condition is :usable and not is_lent(db, id)
  })

  item_ids = free.map(((id, _)) => id)
  prove identical(item_ids, promises.on_shelf(db, kind))
  shelf.met_requests(waiting, item_ids)
}

fn is_lent(db: State, item_id: Text) -> Bool {
  claim result == promises.is_out(db, item_id)

  db.loans.count_by(it => it.item_out, item_id) > 0
}

// The id is none for a row before it's added and after it's removed.
fn acts_for(db: State, author: Author, household_id: Text?) -> Bool {
  id = household_id else return true
  author.is_coordinator or db.households.get(id)?.owner == author.id
}

// ## What holds whoever makes the change

pub fn diaries_only_grow(before: State, after: State) -> Bool {
  after.diary.all_old_rows(before.diary, _ => false)
}

// An earlier release may have saved two labels that read the same. Those can stay as they are.
pub fn labels_stay_apart(before: State, after: State) -> Bool {
  after.items.all_changes(before.items, (id, old_item, new_item) => {
    item = new_item else return true
    if old_item is some(was) and unicode.name_key(was.label) == unicode.name_key(item.label) {
      return true
    }

    key = label_key(item.label)
    after.items.all()
      .to_list()
      .all(((other_id, other)) => { other_id == id or label_key(other.label) != key })
  })
}

// The loan's kind decides its period, and a spare mark would get round that.
pub fn new_loans_start_right(before: State, after: State) -> Bool {
  after.loans.all_changes(before.loans, (_, old_loan, new_loan) => {
    (none, some(loan)) = (old_loan, new_loan) else return true
    before.items.get(loan.item_id)?.kind == loan.kind and loan.offered_on is none
  })
}

// A day that's copied from another loan would still be there once that loan was canceled. Only a
// continuing need, which tells the household a day afresh, may save any but the loan's own.
pub fn loans_have_their_own_days(before: State, after: State) -> Bool {
  after.loans.all_changes(before.loans, (_, old_loan, new_loan) => {
    loan = new_loan else return true
    Loan { household_id, kind, lent_on, own_day: guaranteed_until, .. } = loan
    was = old_loan
      else return guaranteed_until == period_end(lent_on, before.periods.for_kind(kind))
    if guaranteed_until == was.own_day { return true }
    diary_gains_entry(before, after, household_id)
      and after.diary.all_changes(before.diary, (_, _, entry) => {
        event_of(entry) is some(:still_needed(_, told)) and told == guaranteed_until
      })
  })
}

// A loan only remembers days that the household's other loans of that kind had, and for good.
pub fn remembered_days_are_true(before: State, after: State) -> Bool {
  after.loans.all_changes(before.loans, (_, old_loan, new_loan) => {
    loan = new_loan else return true
    if old_loan is some(was) { return loan.remembered_days == was.remembered_days }
    loan.remembered_days.all(remembered => {
      before.loans.get(remembered.loan_id) is some(other)
        and (other.household_id, other.kind) == (loan.household_id, loan.kind)
        and other.own_day == remembered.until
    })
  })
}

// Whether this loan's period runs to this day, by itself or by one that it remembers from a loan
// that isn't canceled.
pub fn is_within_stated_day(db: State, loan: Loan, day: Date) -> Bool {
  day <= loan.own_day
    or loan.remembered_days.any(remembered => day <= remembered.until and db.loans.has(remembered.loan_id))
}

// A period only starts again for a household that could have been asked. It then runs in full from
// today, and no offer is left to get round it.
pub fn periods_restart_in_full(before: State, after: State, today: Date) -> Bool {
  after.loans.all_changes(before.loans, (_, old_loan, new_loan) => {
    (some(was), some(loan)) = (old_loan, new_loan) else return true
    if (loan.period_began, loan.own_day) == (was.period_began, was.own_day) { return true }

    (was.offered_on is not none or not is_within_stated_day(before, was, today))
      and loan.period_began == today
      and loan.own_day >= period_end(today, before.periods.for_kind(loan.kind))
      and loan.offered_on is none
  })
}

// Making a loan another household's would also end a guarantee. Removing one is canceling it, and
// giving it another item is a swap, each of which has rules of its own below.
pub fn guarantees_stand(before: State, after: State, author: Author) -> Bool {
  after.loans.all_changes(before.loans, (_, old_loan, new_loan) => {
    was = old_loan else return true
    loan = new_loan else return author.is_coordinator
    loan.own_day >= was.own_day
      and (loan.household_id, loan.kind, loan.lent_on) == (was.household_id, was.kind, was.lent_on)
  })
}

// So a guarantee isn't shed by recording a return, and then lending again.
pub fn new_loans_remember_later_days(before: State, after: State) -> Bool {
  after.loans.all_changes(before.loans, (_, old_loan, new_loan) => {
    (none, some(loan)) = (old_loan, new_loan) else return true
    loan.returned_on is not none or loans_of(before, loan.household_id).all(other => {
      other.kind != loan.kind or is_within_stated_day(before, loan, other.own_day)
    })
  })
}

// Nor is it shed by undoing the return of a shorter loan of the same item.
pub fn undoing_brings_no_shorter_loan(before: State, after: State) -> Bool {
  after.loans.all_changes(before.loans, (_, old_loan, new_loan) => {
    (some(was), some(loan)) = (old_loan, new_loan) else return true
    is_undone = was.returned_on is not none and loan.returned_on is none
    if not is_undone { return true }
    loans_of_same_item(before, loan).all(other => is_within_stated_day(before, loan, other.own_day))
  })
}

// The household's loans of the item that this one was recorded with, if it still has that. A loan
// takes on days only when it's recorded, so none comes with an item that it gets by a swap.
fn loans_of_same_item(db: State, loan: Loan) -> List<Loan> {
  if not loan.swaps.is_empty() { return [] }
  loans_of(db, loan.household_id).filter(other => other.item_id == loan.item_id)
}

fn loans_of(db: State, household_id: Str) -> List<Loan> {
  claim every loan in result {
    loan.household_id == household_id and any id: Text { identical(db.loans.row(id), some(loan)) }
  }

  claim every id: Text {
    if db.loans.row(id) is some(loan) and loan.household_id == household_id { result.has(loan) }
  }

  db.loans.all_with_key(it => it.household, household_id).to_list().map(((_, loan)) => loan)
}

// ## The loans say what the diary does

// The rule about restarts only judges a loan whose dates have changed. This one starts from the
// household's answer, so it notices if nothing was done about it.
pub fn needs_restart_periods(before: State, after: State, today: Date) -> Bool {
  after.diary.all_changes(before.diary, (key, _, entry) => {
    some(:still_needed(thing, until)) = event_of(entry) else return true
    is_loan_saved(before, after, key.0, thing, loan => {
      (loan.period_began, loan.own_day) == (today, until)
        and time.days_between(today, until) >= before.periods.for_kind(loan.kind)
        and loan.offered_on is none
        and loan.was_needed == true
    })
  })
}

// The spare mark is all that lets a household be asked within its guarantee.
pub fn spare_marks_follow_offers(before: State, after: State, today: Date) -> Bool {
  marks_are_offers = after.loans.all_changes(before.loans, (_, old_loan, new_loan) => {
    loan = new_loan else return true
    is_as_before = loan.offered_on == old_loan?.offered_on and loan.item_id == old_loan?.item_id
    if loan.offered_on is none or is_as_before { return true }
    household_id = loan.household_id
    loan.offered_on == today
      and diary_gains_entry(before, after, household_id)
      and after.diary.all_changes(before.diary, (key, _, entry) => {
        key.0 != household_id
          or (event_of(entry) is some(:offered(thing)) and is_out(after, loan, thing))
      })
  })

  offers_are_marked = after.diary.all_changes(before.diary, (key, _, entry) => {
    (thing, mark): (Thing, Date?) = match event_of(entry) {
      some(:offered(thing)) => (thing, some(today))
      some(:offer_withdrawn(thing)) => (thing, none)
      else => return true
    }

    is_loan_saved(before, after, key.0, thing, loan => loan.offered_on == mark)
  })

  marks_are_offers and offers_are_marked
}

// Whether this change saves the household's loan of `thing`, in a way that passes the test.
fn is_loan_saved(
  before: State,
  after: State,
  household_id: Str,
  thing: Thing,
  is_right: fn(Loan) -> Bool,
) -> Bool {
  any_loan_change(before, after, (_, new_loan) => {
    loan = new_loan else return false
    loan.household_id == household_id and is_out(after, loan, thing) and is_right(loan)
  })
}

fn diary_gains_entry(before: State, after: State, household_id: Text) -> Bool {
  entries_gained(before, after, household_id) > 0
}

fn entries_gained(before: State, after: State, household_id: Text) -> Int {
  after.diary.count_under(household_id) - before.diary.count_under(household_id)
}

// Whether any loan that this change touches passes the test, which gets it as it was and as it is.
fn any_loan_change(before: State, after: State, is_it: fn(Loan?, Loan?) -> Bool) -> Bool {
  not after.loans.all_changes(before.loans, (_, old_loan, new_loan) => not is_it(old_loan, new_loan))
}

// The same for requests, with the id, which is the place in line.
fn any_request_change(before: State, after: State, is_it: fn(Text, Request?, Request?) -> Bool) -> Bool {
  not after.requests.all_changes(before.requests, (id, old_request, new_request) => {
    not is_it(id, old_request, new_request)
  })
}

fn event_of(stored: Private<Entry>?) -> Event? { opened(stored)?.event }

// Outside the rules, only a claim may use this. main.stet has the claim that ensures that.
pub fn opened(stored: Private<Entry>?) -> Entry? {
  entry = try stored
  entry.read(private_rows.read_as(entry.owner))
}

// Whether this loan is of the item that a diary calls `thing`, and hasn't come back.
fn is_out(db: State, loan: Loan, thing: Thing) -> Bool {
  loan.returned_on is none
    and db.items.get(loan.item_id) is some(item)
    and (item.kind, item.label) == (thing.kind, thing.label)
}

// ## A swap, which gives a loan another item

// The loan is otherwise as it was, apart from a spare mark. No other loan changes, so nor does any
// guarantee, and the line is left alone.
pub fn swaps_carry_loans_on(before: State, after: State) -> Bool {
  after.loans.all_changes(before.loans, (id, old_loan, new_loan) => {
    (some(was), some(loan)) = (old_loan, new_loan) else return true
    if loan.item_id == was.item_id { return true }
    Loan { item_id, swaps, revision, .. } = loan
    loan == Loan { ..was, item_id, swaps, revision, offered_on: none }
      and revision > was.revision
      and after.loans.all_changes(before.loans, (other_id, _, _) => other_id == id)
      and after.requests.all_changes(before.requests, (_, _, _) => false)
  })
}

// The new item is of the loan's kind, the broken one goes to repair, the loan remembers it, and the
// diary gains one entry that names both. Nor does either tell of a swap that wasn't made.
pub fn swaps_are_whole(before: State, after: State, today: Date) -> Bool {
  swaps_are_recorded = after.loans.all_changes(before.loans, (_, old_loan, new_loan) => {
    (some(was), some(loan)) = (old_loan, new_loan) else return true
    if loan.item_id == was.item_id { return loan.swaps == was.swaps }
    household_id = loan.household_id
    after.items.get(loan.item_id)?.kind == loan.kind
      and after.items.get(was.item_id)?.condition == :in_repair
      and loan.swaps.last() is some(latest)
      and latest.broken_id == was.item_id
      and loan.swaps == was.swaps + [latest]
      and entries_gained(before, after, household_id) == 1
      and after.diary.all_changes(before.diary, (_, _, stored) => {
        opened(stored) is some(entry)
          and entry.day == today
          and entry.event is :swapped(broken, given)
          and is_out(before, was, broken)
          and is_out(after, loan, given)
      })
  })

  entries_are_true = after.diary.all_changes(before.diary, (_, _, entry) => {
    event_of(entry) is not some(:swapped(_, _))
      or any_loan_change(before, after, (old_loan, new_loan) => {
        (some(was), some(loan)) = (old_loan, new_loan) else return false
        loan.item_id != was.item_id
      })
  })

  swaps_are_recorded and entries_are_true
}

// ## Canceling a loan, which removes it

pub fn only_current_loans_are_canceled(before: State, after: State, today: Date) -> Bool {
  after.loans.all_changes(before.loans, (_, old_loan, new_loan) => {
    (some(loan), none) = (old_loan, new_loan) else return true
    loan.returned_on is none or is_within_stated_day(before, loan, today)
  })
}

// A continuing need marks its loan, which then can't be canceled or lose the mark. On a loan from
// before there were marks, a period that began again shows the same.
pub fn needed_loans_stay(before: State, after: State) -> Bool {
  after.loans.all_changes(before.loans, (_, old_loan, new_loan) => {
    was = old_loan else return true
    loan = new_loan else return was.was_needed != true and was.period_began == was.lent_on
    was.was_needed != true or loan.was_needed == true
  })
}

// This goes by what the diary says that the household was told, so it holds even if a mark is
// missing.
pub fn needs_outlast_canceling(before: State, after: State) -> Bool {
  after.loans.all_changes(before.loans, (_, old_loan, new_loan) => {
    (some(canceled), none) = (old_loan, new_loan) else return true
    left = loans_of(after, canceled.household_id).filter(loan => loan.kind == canceled.kind)
    after.diary.all().under(canceled.household_id).values().all(entry => {
      some(:still_needed(thing, until)) = event_of(entry) else return true
      thing.kind != canceled.kind or left.any(loan => loan.own_day >= until)
    })
  })
}

pub fn canceling_is_explained(before: State, after: State, author: Author) -> Bool {
  after.loans.all_changes(before.loans, (_, old_loan, new_loan) => {
    (some(loan), none) = (old_loan, new_loan) else return true
    household_id = loan.household_id
    diary_gains_entry(before, after, household_id)
      and after.diary.all_changes(before.diary, (_, _, stored) => {
        opened(stored) is some(entry)
          and entry.event is :loan_canceled(thing, _)
          and after.items.get(loan.item_id)?.label == thing.label
          and entry.author_id == author.id
          and not entry.note.is_blank()
      })
  })
}

// So the household's other loans keep their own days, and an item in repair stays there.
pub fn canceling_leaves_the_rest(before: State, after: State) -> Bool {
  after.loans.all_changes(before.loans, (id, old_loan, new_loan) => {
    (some(_), none) = (old_loan, new_loan) else return true
    after.loans.all_changes(before.loans, (other_id, _, _) => other_id == id)
      and after.items.all_changes(before.items, (_, _, _) => false)
  })
}

// ## A return that says that the item didn't suit

// It's recorded with the return, within 7 days of the loan, and in the diary. After that the loan
// stays as it is.
pub fn unsuited_returns_are_prompt_and_final(before: State, after: State, today: Date) -> Bool {
  after.loans.all_changes(before.loans, (_, old_loan, new_loan) => {
    loan = new_loan else return true
    was = old_loan else return not loan.did_not_suit
    if was.did_not_suit and was.returned_on is not none { return false }
    if was.did_not_suit or not loan.did_not_suit { return true }
    household_id = loan.household_id
    was.returned_on is none
      and loan.returned_on == today
      and time.days_between(loan.lent_on, today) <= 7
      and diary_gains_entry(before, after, household_id)
      and after.diary.all_changes(
        before.diary,
        (_, _, entry) => event_of(entry) is some(:did_not_suit(_)),
      )
  })
}

// ## The line

// The loan as it was, if this change cancels it or says that its item didn't suit.
fn given_up(old_loan: Loan?, new_loan: Loan?) -> Loan? {
  was = try old_loan
  if new_loan is some(loan) and (was.did_not_suit or not loan.did_not_suit) { none } else { was }
}

// The order of the ids is the order of the line. The one way back in is by giving up a loan.
pub fn requests_join_the_end(before: State, after: State) -> Bool {
  after.requests.all_changes(before.requests, (id, old_request, new_request) => {
    (none, some(request)) = (old_request, new_request) else return true
    before.requests.all().after(id).count() == 0 or is_restored(before, after, id, request)
  })
}

// Whether this change gives up the loan that met this very request.
fn is_restored(before: State, after: State, id: Text, request: Request) -> Bool {
  any_loan_change(before, after, (old_loan, new_loan) => {
    loan = given_up(old_loan, new_loan) else return false
    is_place_for(request, loan) and loan.met?.id == id and loan.met?.made_on == request.made_on
  })
}

// A loan's record of the request that it met is true, and stays as it is.
pub fn loans_remember_requests(before: State, after: State) -> Bool {
  after.loans.all_changes(before.loans, (_, old_loan, new_loan) => {
    loan = new_loan else return true
    if old_loan is some(was) { return loan.met == was.met }
    met = loan.met else return after.requests.all_changes(
      before.requests,
      (_, _, request) => request is not none,
    )
    before.requests.get(met.id) is some(request)
      and is_place_for(request, loan)
      and (request.made_on, request.ruled_out) == (met.made_on, met.ruled_out)
      and not after.requests.has(met.id)
  })
}

// The line is in the order of its ids, so rows that are left alone keep their order.
pub fn giving_up_moves_nobody_else(before: State, after: State) -> Bool {
  after.loans.all_changes(before.loans, (_, old_loan, new_loan) => {
    loan = given_up(old_loan, new_loan) else return true
    after.requests.all_changes(before.requests, (_, old_request, new_request) => {
      (old_request is none or is_place_for(old_request, loan))
        and (new_request is none or is_place_for(new_request, loan))
    })
  })
}

// The household is back in its place, or an earlier one, with its list and any item that didn't
// suit. If it has since withdrawn or been lent another, or the request has come back once already,
// the loan can only be canceled, and the line is left as it was.
pub fn giving_up_restores_requests(before: State, after: State) -> Bool {
  after.loans.all_changes(before.loans, (id, old_loan, new_loan) => {
    loan = given_up(old_loan, new_loan) else return true
    is_canceled = new_loan is none
    if loan.met is some(met)
        and not loan.did_not_suit
        and not is_lent_since(before, id, loan, met)
        and not has_withdrawn_since(before, id, loan) {
      is_back_in_line(before.requests, after.requests, loan, met, not is_canceled)
    } else {
      is_canceled and after.requests.all_changes(before.requests, (_, _, _) => false)
    }
  })
}

fn is_back_in_line(
  before: Requests,
  after: Requests,
  loan: Loan,
  met: MetRequest,
  did_not_suit: Bool,
) -> Bool {
  claim result == promises.is_back_in_line(before, after, loan, met, did_not_suit)

  after.all().to_list().any(((place, request)) => {
    place <= met.id
      and is_place_for(request, loan)
      and met.ruled_out.all(id => request.ruled_out.has(id))
      and keeps_list(before, request)
      and (not did_not_suit or request.ruled_out.has(loan.item_id))
  })
}

// Whether this request rules out all that its household did before, in the same line.
fn keeps_list(before: Requests, request: Request) -> Bool {
  claim result == every id: Text {
    if before.row(id) is some(was)
        and (was.household_id, was.kind) == (request.household_id, request.kind) {
      every item_id in was.ruled_out { request.ruled_out.has(item_id) }
    }
  }

  before.all().to_list().all(((_, was)) => {
    (was.household_id, was.kind) != (request.household_id, request.kind)
      or was.ruled_out.all(id => request.ruled_out.has(id))
  })
}

pub fn is_lent_since(db: State, id: Text, loan: Loan, met: MetRequest) -> Bool {
  claim result == any other_id: Text {
    other_id > id
      and db.loans.row(other_id) is some(other)
      and (other.household_id, other.kind) == (loan.household_id, loan.kind)
      and met.made_on <= other.lent_on
  }

  all_loans = db.loans.all_with_key(it => it.household, loan.household_id).to_list()
  all_loans.any(
    ((other_id, other)) => other_id > id
      and other.kind == loan.kind
      and met.made_on <= other.lent_on
  )
}

pub fn has_withdrawn_since(db: State, id: Text, loan: Loan) -> Bool {
  later = db.diary.all().under(loan.household_id).after((loan.household_id, id)).values()
  later.any(entry => event_of(entry) is some(:request_withdrawn(kind)) and kind == loan.kind)
}

// Otherwise a request could be handed on, or moved to another line, with its place.
pub fn requests_are_fixed(before: State, after: State) -> Bool {
  after.requests.all_changes(before.requests, (_, old_request, new_request) => {
    (some(was), some(request)) = (old_request, new_request) else return true
    household_id = was.household_id
    (request.household_id, request.kind, request.made_on) == (household_id, was.kind, was.made_on)
      and (request.ruled_out == was.ruled_out
        or diary_gains_entry(before, after, household_id))
  })
}

// The line is in the order of its ids, so rows that are left alone keep their order.
pub fn ruling_out_moves_nobody(before: State, after: State) -> Bool {
  after.requests.all_changes(before.requests, (id, old_request, new_request) => {
    old_request is none
      or new_request is none
      or after.requests.all_changes(before.requests, (other_id, _, _) => other_id == id)
  })
}

pub fn requests_get_what_suits(before: State, after: State) -> Bool {
  after.loans.all_changes(before.loans, (_, old_loan, new_loan) => {
    (none, some(loan)) = (old_loan, new_loan) else return true
    after.requests.all_changes(before.requests, (_, old_request, _) => {
      request = old_request else return true
      not (is_met_by(request, loan) and request.ruled_out.has(loan.item_id))
    })
  })
}

// If the request stayed, someone would be asked for an item that's no longer needed.
pub fn loans_meet_requests(before: State, after: State) -> Bool {
  after.loans.all_changes(before.loans, (_, old_loan, new_loan) => {
    (none, some(loan)) = (old_loan, new_loan) else return true
    was_waiting = before.requests.all().keys().any(id => is_met_by(before.requests.get(id), loan))
    if not was_waiting { return true }
    any_request_change(before, after, (_, old_request, new_request) => {
      new_request is none and is_met_by(old_request, loan)
    })
  })
}

// A place in line is only given up for an item, by the household's wish, or for an earlier place.
pub fn requests_keep_their_place(before: State, after: State) -> Bool {
  after.requests.all_changes(before.requests, (id, old_request, new_request) => {
    (some(request), none) = (old_request, new_request) else return true
    is_met = any_loan_change(before, after, (old_loan, new_loan) => {
      (none, some(loan)) = (old_loan, new_loan) else return false
      is_met_by(request, loan)
    })

    has_earlier_place = any_request_change(before, after, (other_id, _, new_other) => {
      other = new_other else return false
      other_id < id and (other.household_id, other.kind) == (request.household_id, request.kind)
    })

    is_withdrawn(before, after, request) or is_met or has_earlier_place
  })
}

fn is_withdrawn(before: State, after: State, request: Request) -> Bool {
  household_id = request.household_id
  diary_gains_entry(before, after, household_id)
    and after.diary.all_changes(before.diary, (key, _, entry) => {
      key.0 != household_id
        or (event_of(entry) is some(:request_withdrawn(kind)) and kind == request.kind)
    })
}

// A loan that's dated before the household asked is of something that it had already.
pub fn is_met_by(waiting: Request?, loan: Loan) -> Bool {
  is_place_for(waiting, loan) and waiting is some(request) and request.made_on <= loan.lent_on
}

// Whether this request is by the loan's household, for the loan's kind.
pub fn is_place_for(waiting: Request?, loan: Loan) -> Bool {
  request = waiting else return false
  (request.household_id, request.kind) == (loan.household_id, loan.kind)
}

// Undoing a return takes an item from the shelf whoever is waiting, so it's only for today's slip.
pub fn returns_stand(before: State, after: State, today: Date) -> Bool {
  after.loans.all_changes(before.loans, (_, old_loan, new_loan) => {
    (some(was), some(loan)) = (old_loan, new_loan) else return true
    loan.returned_on == was.returned_on
      or (was.returned_on is none and loan.returned_on == today)
      or (was.returned_on == today and loan.returned_on is none)
  })
}

// ## What's true of all the rows, whenever they were saved

pub fn items_have_one_borrower(before: State, after: State) -> Bool {
  after.loans.all_new_values(
    before.loans,
    loan => (loan.item_id, loan.returned_on is none),
    ((item_id, is_out)) => not is_out or after.loans.count_by(it => it.item_out, item_id) <= 1,
  )
}

// This can be broken from either side, by lending an item or by setting it aside.
pub fn lent_items_are_usable(before: State, after: State) -> Bool {
  lends_usable_items = after.loans.all_new_values(
    before.loans,
    loan => (loan.item_id, loan.returned_on is none),
    ((item_id, is_out)) => not is_out or after.items.get(item_id)?.condition == :usable,
  )

  sets_aside_free_items = after.items.all_changes(before.items, (id, old_item, item) => {
    if old_item?.condition != :usable or item?.condition == :usable { return true }

    // The rule above means that it can't have had two borrowers, but a proof starts from any rows.
    after.loans.count_by(it => it.item_out, id) == 0
      or before.loans.count_by(it => it.item_out, id) > 1
  })

  lends_usable_items and sets_aside_free_items
}

pub fn households_wait_once(before: State, after: State) -> Bool {
  after.requests.all_changes(before.requests, (id, old_request, new_request) => {
    request = new_request else return true
    if old_request is some(was)
        and (was.household_id, was.kind) == (request.household_id, request.kind) {
      return true
    }

    after.requests.all().keys().all(other_id => {
      other = after.requests.get(other_id) else return true
      other_id == id or other.household_id != request.household_id or other.kind != request.kind
    })
  })
}
