// The rows of the lending book. A form shows the message that follows each `where`.
import time { Date }
import unicode
import server/store

pub type UserName = Text
  where not it.is_blank() and it.char_count() <= 100, "Enter a name of up to 100 characters."

pub type Note = Text where it.char_count() <= 500, "Keep this to 500 characters."

// ## Equipment

pub type Kind = wheelchair | walker | bed

// What's painted or stuck on an item, such as "WC-3".
pub type Label = Text
  where not it.is_blank() and it.char_count() <= 20, "Enter a label of up to 20 characters."

// Labels are compared by this. It ignores capitals, and the characters that don't show and that
// pasted text can carry. They go first, since one can hide a space or split a letter from its mark.
pub fn label_key(label: Str) -> Text {
  var shown = ""
  for c in label.chars {
    if c is not '\u{AD}' | '\u{200B}'..='\u{200F}' | '\u{2060}' | '\u{FEFF}' { shown.push_char(c) }
  }

  unicode.name_key(shown)
}

// An item that's worn out is retired and not removed, since old loans refer to it.
pub type Condition = usable | in_repair | retired

pub data Item { kind: Kind, label: Label, note: Note, condition: Condition = :usable }

pub data ItemIndexes { label: store.Index<Text> }

pub ItemIndexes is store.Indexes<Text, Item> {
  // This isn't unique, since a book that already has two labels with one key has to open.
  fn add_keys(edit self, _id: Text, item: Item) { @label.add(label_key(item.label)) }
}

// ## Guaranteed periods

pub type Days = Int where 1 <= it <= 3_650, "Enter a number of days from 1 to 3,650."

pub data Periods { wheelchair: Days = 90, walker: Days = 60, bed: Days = 120 }

pub fn Periods.for_kind(self, kind: Kind) -> Days {
  match kind {
    :wheelchair => @wheelchair
    :walker => @walker
    :bed => @bed
  }
}

pub fn Periods.set(edit self, kind: Kind, days: Days) {
  claim @for_kind(kind) == days
  claim every other: Kind {
    other == kind or @for_kind(other) == (old self).for_kind(other)
  }

  match kind {
    :wheelchair => @wheelchair = days
    :walker => @walker = days
    :bed => @bed = days
  }
}

// ## Households

pub type HouseholdName = Text
  where not it.is_blank() and it.char_count() <= 100, "Enter a name of up to 100 characters."

pub type Address = Text where it.char_count() <= 200, "Keep the address to 200 characters."
pub type Phone = Text where it.char_count() <= 30, "Keep the number to 30 characters."

// This is all shown to, and set by, whoever may see the household.
pub data Contact { name: HouseholdName, address: Address = "", phone: Phone = "" }

pub data Household { contact: Contact }

// ## Loans

// A loan has no end date. One that's canceled is removed, so nothing can count it, and its story
// stays in the diary.
pub data Loan {
  household_id: Text,
  item_id: Text,  // This is the item that it has now, or last had.
  kind: Kind,
  lent_on: Date,
  period_began: Date,  // This is `lent_on`, or the day of the latest continuing need.

  // The loan's date plus the period, or the day that a continuing need gave the household. An
  // earlier release may have saved another loan's day here. The household's guarantee may be later,
  // so get that from guarantees.stet.
  own_day: Date,

  offered_on: Date? = none,  // This is when the household said that it could spare the item.
  returned_on: Date? = none,

  // Whether a continuing need was ever recorded on it. This is none if the loan was saved before
  // there was such a field.
  was_needed: Bool? = none,

  met: MetRequest? = none,  // This is the request that the loan met, if any.
  did_not_suit: Bool = false,  // It came back for that reason, which put `met` back in line.
  swaps: List<Swap> = [],  // These have the items that it had before, with the first at the front.
  remembered_days: List<RememberedDay> = [],  // These go into its stated day.
  revision: Int = 1,  // This goes up with each change, so that a screen that's behind is noticed.
}

// Saved books have the names in quotes.
pub Loan is store.Row {
  own_day as "guaranteed_until"
  remembered_days as "kept_days"
}

// A later own day that another of the household's loans had when this one was recorded. It gives no
// guarantee, and only says what they were told, for as long as that loan isn't canceled.
pub data RememberedDay { loan_id: Text, until: Date }

// The id was made when the broken item was taken back, so it sorts among the ids of the loans.
pub data Swap { id: Text, broken_id: Text }

// What it takes to put a request back if the loan that met it is canceled or doesn't suit. The id
// is its place in line, and leads to its note.
pub data MetRequest { id: Text, made_on: Date, ruled_out: List<Text> = [] }

pub data LoanIndexes { household: store.Index<Text>, item_out: store.Index<Text> }

pub LoanIndexes is store.Indexes<Text, Loan> {
  fn add_keys(edit self, _id: Text, loan: Loan) {
    @household.add(loan.household_id)
    if loan.returned_on is none { @item_out.add(loan.item_id) }
  }
}

// ## The waiting list

// A request is saved only while it waits, and is removed when it's met or withdrawn. `ruled_out`
// has the ids of the items that don't suit it, and is as private as a note.
pub data Request { household_id: Text, kind: Kind, made_on: Date, ruled_out: List<Text> = [] }

pub type Requests = store.Table<Text, Request>

// ## Diaries

// An item as it was called at the time.
pub data Thing { kind: Kind, label: Text }

pub type Event =
  | noted
  | reassigned(volunteer: Text)
  | requested(kind: Kind)
  | request_withdrawn(kind: Kind)
  | lent(thing: Thing, lent_on: Date, guaranteed_until: Date)
  | offered(thing: Thing)
  | offer_withdrawn(thing: Thing)
  | still_needed(thing: Thing, guaranteed_until: Date)
  | returned(thing: Thing)
  | did_not_suit(thing: Thing)
  | return_undone(thing: Thing)
  | loan_canceled(thing: Thing, lent_on: Date)
  | list_changed(ruled_out: List<Thing>, allowed: List<Thing>)
  | swapped(broken: Thing, given: Thing)

// One line of a household's diary.
pub data Entry { day: Date, author_id: Text, event: Event, note: Note }
