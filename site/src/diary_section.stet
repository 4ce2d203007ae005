// A household's diary, with a field for adding a note.
import messages
import ../../src/book { Event, Kind, Thing }
import ../../src/diary { ShownEntry }
import ./dates { day_text }
import ./kinds { name_of }

pub view DiarySection(household_id: Str, entries: [ShownEntry]) {
  <section class="stack">
    <header><h2>{say(:diary)}</h2></header>
    <form
      class="note-form"
      on.submit={
        await Server.diary.add_note(household_id, form)
        form.reset()
      }
    >
      <div>
        <textarea name="note" rows="1" aria-label={say(:note)} placeholder={say(:note)}></textarea>
      </div>
      <button>{say(:add_note)}</button>
    </form>
    if entries.is_empty() { <p class="muted">{say(:no_entries)}</p> }
    <ol class="diary">
      for entry in entries { <DiaryLine entry={entry}/> }
    </ol>
  </section>
}

view DiaryLine(entry: ShownEntry) {
  <li>
    <small>"{day_text(entry.day)} · {entry.author}"</small>
    if describe(entry.event) is some(sentence) { <p>{sentence}</p> }
    if not entry.note.is_blank() { <p class="written">{entry.note}</p> }
  </li>
}

fn describe(event: Event) -> Text? {
  match event {
    :noted => none
    :reassigned(volunteer) => say(:reassigned(volunteer))
    :requested(kind) => say(:requested(kind))
    :request_withdrawn(kind) => say(:request_withdrawn(kind))
    :lent(thing, lent_on, until) => say(:lent(name_of(thing), day_text(lent_on), day_text(until)))
    :offered(thing) => say(:offered(name_of(thing)))
    :offer_withdrawn(thing) => say(:offer_withdrawn(name_of(thing)))
    :still_needed(thing, until) => say(:still_needed(name_of(thing), day_text(until)))
    :returned(thing) => say(:returned(name_of(thing)))
    :did_not_suit(thing) => say(:did_not_suit(name_of(thing)))
    :return_undone(thing) => say(:return_undone(name_of(thing)))
    :loan_canceled(thing, lent_on) => say(:loan_canceled(name_of(thing), day_text(lent_on)))
    :list_changed(ruled_out, allowed) => describe_change(ruled_out, allowed)
    :swapped(broken, given) => say(:swapped(name_of(broken), name_of(given)))
  }
}

fn describe_change(ruled_out: [Thing], allowed: [Thing]) -> Text {
  var sentences = List<Text>()
  if not ruled_out.is_empty() {
    sentences.push(say(:ruled_out(ruled_out.map(name_of).join(", "))))
  }

  if not allowed.is_empty() {
    sentences.push(say(:allowed(allowed.map(name_of).join(", "))))
  }

  sentences.join(" ")
}

table Say                                   | text: Literal? {
  diary                                     | `Diary`
  note                                      | `A note for the diary`
  add_note                                  | `Add note`
  no_entries                                | `Nothing has been recorded yet.`
  reassigned(volunteer: Text)               | `Now looked after by {volunteer}.`
  requested(kind: Kind)                     | `Began waiting for {kind, select, wheelchair {a wheelchair} walker {a walker} other {a folding bed}}.`
  request_withdrawn(kind: Kind)             | `Stopped waiting for {kind, select, wheelchair {a wheelchair} walker {a walker} other {a folding bed}}.`
  lent(thing: Text, day: Text, until: Text) | `{thing} was lent on {day}, and guaranteed until {until}.`
  offered(thing: Text)                      | `{thing} could be spared.`
  offer_withdrawn(thing: Text)              | `{thing} is no longer marked as spare.`
  still_needed(thing: Text, until: Text)    | `{thing} is still needed, and guaranteed until {until}.`
  returned(thing: Text)                     | `{thing} came back.`
  did_not_suit(thing: Text)                 | `{thing} came back because it didn't suit. It was ruled out, and they went back to their place in line.`
  return_undone(thing: Text)                | `{thing} hadn't come back after all.`
  loan_canceled(thing: Text, day: Text)     | `The loan of {thing} on {day} was canceled as a mistake.`
  swapped(broken: Text, given: Text)        | `{broken} went to repair, and was swapped for {given}.`
  ruled_out(things: Text)                   | `Ruled out: {things}.`
  allowed(things: Text)                     | `Allowed again: {things}.`
}

Say is translated
