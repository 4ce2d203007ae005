// The helpers that the scenes share. A scene runs inside `play`, from main.tests, and begins on
// March 1, 2027. Many start from a `Book`, which is at the end of this file. The helpers above it
// take any client and ids, for a scene that needs other people or other kinds of item.
import calls { Edit, Seen }
import test_tabs { BrowserTab }
import time { Date }
import server/scenarios {
  Checkpoint, TestClient, anonymous, as_user, becomes_true, checkpoint, last_as_reply,
}
import ./account
import ./book { Condition, Contact, Days, Kind, Label, Note, Thing }
import ./canceling { Outcome }
import ./diary { ShownEntry }
import ./equipment { ItemDetails }
import ./households
import ./lending { Lent, NewLoan }
import ./loans { ShownLoan, Version }
import ./people
import ./periods
import ./requests
import ./reset
import ./roles { Role }
import ./swapping
import ./waiting { ShownRequest }

pub fn day(text: Str) -> Date { Date.parse(text) else panic("that isn't a date") }

// A wheelchair as a diary names it.
pub fn wheelchair(label: Label) -> Thing { Thing { kind: :wheelchair, label } }

// ## People

// The settings in `play` add a coordinator, who is `signed_in("admin")`.
pub fn signed_in(name: Str) -> TestClient {
  signing_in = Server.account.sign_in("{name.lower_ascii()}@example.com", "a-password")
  as_user(name).with_login(anonymous().post_call(signing_in))
}

// Returns someone whom the coordinator has invited, and their account's id.
pub fn invited(name: Str, role: Role = :volunteer) -> (TestClient, Text) {
  (admin, since) = (signed_in("admin"), checkpoint())
  admin.send(Server.people.invite(name, "{name.lower_ascii()}@example.com", role))
  anonymous().send(Server.reset.set_password(mailed_code(name, since), "a-password"))
  (signed_in(name), id_of(admin, name))
}

pub fn id_of(staff: TestClient, name: Str) -> Text {
  everyone = staff.send(Server.people.list())
  copy (everyone.first_where(it => it.email == "{name.lower_ascii()}@example.com")
    else panic("not listed")).id
}

// Returns the code in the newest mail to them, which starts with that or with a link that ends in
// it.
pub fn mailed_code(name: Str, since: Checkpoint) -> Text {
  to_them: Text = "MAIL {name.lower_ascii()}@example.com"
  expect becomes_true(20s, () => not since.outgoing_calls(to_them).is_empty())
  line = copy last_as_reply(since.outgoing_calls(to_them)).body.lines()[0]
  Text(line.cut('#').1 else line)
}

pub fn sign_in_by_form(tab: BrowserTab, name: Str, password: Str) {
  tab.type("Email", "{name.lower_ascii()}@example.com")
  tab.type("Password", password)
  tab.click("Sign in")
}

// ## Recording things

// Has the coordinator add an item, and returns its id.
pub fn add_item(admin: TestClient, label: Str, kind: Kind = :wheelchair, note: Str = "") -> Text {
  admin.send(Server.equipment.add(kind, ItemDetails { label, note }))
}

pub fn relabel(admin: TestClient, id: Str, label: Label) {
  was = admin.send(Server.equipment.list()).first_where(item => item.id == id)?.details else never
  _ = admin.send(Server.equipment.update(id, Edit.of(was, ItemDetails { ..was, label })))
}

// Adds a household that this volunteer looks after, and returns its id. A house number gives it an
// address and a phone.
pub fn add_household(volunteer: TestClient, name: Str, house: Int? = none) -> Text {
  contact = match house {
    some(number) => Contact {
      name,
      address: "{number} Moo 4",
      phone: "081 555 01{number.zero_pad(2)}",
    }
    none => Contact { name }
  }

  volunteer.send(Server.households.add(contact, none))
}

// Returns the request's id.
pub fn add_request(
  volunteer: TestClient,
  household_id: Str,
  kind: Kind = :wheelchair,
  note: Str = "",
) -> Text {
  volunteer.send(Server.requests.add(household_id, kind, note))
}

pub fn lend_to(volunteer: TestClient, household_id: Str, item_id: Str, on: Str = "2027-03-01") {
  _ = volunteer.send(loan_call(household_id, item_id, on))
}

// ## What a screen would show, for a call that takes that

// The household's first loan, as a screen that's opened now would have it.
pub fn seen_loan(volunteer: TestClient, household_id: Str) -> Seen<Version> {
  Seen.of(volunteer.send(Server.loans.of_household(household_id))[0].version)
}

// What canceling one of the household's loans would do. The newest is 0.
pub fn shown_outcome(admin: TestClient, household_id: Str, place: Int = 0) -> Outcome {
  admin.send(Server.canceling.choices(household_id))[place].outcome
}

// ## Calls, for a scene to send late, twice or at once

pub fn loan_call(
  household_id: Str,
  item_id: Str,
  on: Str = "2027-03-01",
  is_out_of_turn: Bool = false,
) -> calls.ExportCall<Lent> {
  Server.lending.lend(NewLoan { household_id, item_id, lent_on: day(on), is_out_of_turn })
}

pub fn list_call(
  request_id: Str,
  was: List<Text>,
  now: List<Text>,
) -> calls.ExportCall<List<Text>> {
  Server.requests.rule_out(request_id, Edit.of(was, now))
}

pub fn swap_call(
  seen: Seen<Version>,
  item_id: Str,
  note: Note = "",
  is_out_of_turn: Bool = false,
) -> calls.ExportCall<()> {
  Server.swapping.swap(seen, item_id, note, is_out_of_turn)
}

pub fn unsuited_call(seen: Seen<Version>, needs_repair: Bool = false) -> calls.ExportCall<()> {
  Server.loans.record_return(seen, "", needs_repair, true)
}

pub fn cancel_call(shown: Outcome, reason: Note = "wrong house") -> calls.ExportCall<()> {
  Server.canceling.cancel(Seen.of(shown), reason)
}

// ## A book of wheelchairs

// Malee looks after every household, and records whatever a volunteer may. A household goes by its
// name, and a wheelchair by its number, so 1 is WC-1.
pub data Book {
  admin: TestClient,
  malee: TestClient,
  chairs: List<Text>,
  homes: Map<Text, Text>,  // ids, by name
}

const all_households: List<Text> = ["Pim", "Noi", "Dao", "Kham", "Boonmee", "Sawat", "Daeng"]

// A simulation tries more orders if its set-up is short, so it can ask for fewer households.
pub fn book_with(chairs: Size, names: List<Text> = all_households) -> Book {
  (admin, (malee, _)) = (signed_in("admin"), invited("Malee"))
  var homes = Map<Text, Text>()
  for name in names { homes[name] = add_household(malee, name) }

  var book = Book { admin, malee, chairs: [], homes }
  for _ in 0..chairs { book.add_chair() }
  book
}

// Kham has had WC-1 since January 25, 2026, and the others are on the shelf.
pub fn lent_to_kham(chairs: Size) -> Book {
  book = book_with(chairs)
  book.lend("Kham", 1, on: "2026-01-25")
  book
}

pub fn Book.home(self, name: Str) -> Text {
  @homes.get(name) else panic("there's no such household")
}

pub fn Book.chair(self, number: Int) -> Text { @chairs[number - 1] }

pub fn Book.ids(self, numbers: [Int]) -> List<Text> { numbers.map(number => @chair(number)) }

// ### What the coordinator does

// Puts the next wheelchair on the shelf.
pub fn Book.add_chair(edit self) { @chairs.push(add_item(@admin, "WC-{@chairs.size + 1}")) }

pub fn Book.set_condition(self, number: Int, condition: Condition) {
  was = @admin.send(Server.equipment.list())[number - 1].details
  change = Edit.of(was, ItemDetails { ..was, condition })
  _ = @admin.send(Server.equipment.update(@chair(number), change))
}

pub fn Book.set_period(self, days: Days) {
  was = @admin.send(Server.periods.days(:wheelchair))
  _ = @admin.send(Server.periods.set(:wheelchair, Edit.of(was, days)))
}

pub fn Book.lend_out_of_turn(self, name: Str, number: Int, on: Str = "2027-03-01") -> Lent {
  @admin.send(loan_call(@home(name), @chair(number), on, is_out_of_turn: true))
}

// Of the household's loans that can be canceled, the newest is 0.
pub fn Book.cancel(self, name: Str, place: Int = 0) {
  @admin.send(cancel_call(@outcome(name, place)))
}

// ### What Malee does

// Returns the request's id.
pub fn Book.ask(self, name: Str, ruled_out: List<Int> = [], note: Str = "") -> Text {
  @malee.send(Server.requests.add(@home(name), :wheelchair, note, @ids(ruled_out)))
}

pub fn Book.lend(self, name: Str, number: Int, on: Str = "2027-03-01") {
  lend_to(@malee, @home(name), @chair(number), on)
}

// This and the next are about the first of the household's loans that's out.
pub fn Book.offer(self, name: Str) { @malee.send(Server.loans.record_offer(@seen(name))) }

pub fn Book.still_needs(self, name: Str) -> Date {
  @malee.send(Server.loans.record_need(@seen(name)))
}

pub fn Book.give_back(self, name: Str, number: Int) {
  loan = @loans(name).first_where(it => it.thing.label == "WC-{number}")
    else panic("they don't have that one")
  @malee.send(Server.loans.record_return(Seen.of(loan.version)))
}

pub fn Book.undo_the_only_return(self, name: Str) {
  [returned] = @undoable(name) else panic("just one return can be undone")
  @malee.send(Server.loans.undo_return(Seen.of(returned.version)))
}

// ### Reading it back

pub fn Book.loans(self, name: Str) -> List<ShownLoan> {
  @malee.send(Server.loans.of_household(@home(name)))
}

// Each item that the household has, with the loan's date and its last guaranteed day.
pub fn Book.held_by(self, name: Str) -> List<Text> {
  @loans(name).map(loan => "{loan.thing.label} {loan.lent_on} {loan.guaranteed_until}")
}

pub fn Book.seen(self, name: Str) -> Seen<Version> { seen_loan(@malee, @home(name)) }

pub fn Book.outcome(self, name: Str, place: Int = 0) -> Outcome {
  shown_outcome(@admin, @home(name), place)
}

// The household's loans whose return can be undone.
pub fn Book.undoable(self, name: Str) -> List<ShownLoan> {
  @malee.send(Server.loans.returned_today(@home(name)))
}

// The newest entry comes first.
pub fn Book.diary(self, name: Str) -> List<ShownEntry> {
  @malee.send(Server.diary.entries(@home(name)))
}

pub fn Book.line(self) -> List<ShownRequest> { @malee.send(Server.waiting.requests()) }

// The line in words: each request's household and its next step, as in "Pim: shelf". `in_full` adds
// the days that it has waited and any note, as in "Pim: shelf, 28 days, hip".
pub fn Book.steps(self, in_full: Bool = false) -> List<Text> {
  @line().map(request => {
    step: Text = match request.step {
      :take_from_shelf => "shelf"
      :ask(borrowing) => borrowing.loan.thing.label
      :wait(some(until)) => "waits until {until}"
      :wait(none) => "waits"
      :nothing_suits => "nothing suits"
    }

    var words: Text = "{request.household.own?.contact.name else never}: {step}"
    if in_full { words.add(", {request.days_waited} days") }
    if in_full and not request.note.is_empty() { words.add(", {request.note}") }
    words
  })
}

// What the first in line rules out.
pub fn Book.first_list(self) -> List<Text> { @line()[0].ruled_out.map(it => it.label).sorted() }
