// The name and the picture of each kind of equipment.
import messages
import ../../src/book { Kind, Thing }

pub fn singular(kind: Kind) -> Text { say(:singular(kind)) }
pub fn plural(kind: Kind) -> Text { say(:plural(kind)) }
pub fn name_of(thing: Thing) -> Text { "{singular(thing.kind)} {thing.label}" }

pub fn name_and_note(thing: Thing, note: Str) -> Text {
  if note.is_blank() { name_of(thing) } else { "{name_of(thing)} · {note}" }
}

// These are drawn to match Lucide's icons, which have no walker.
pub view Picture(kind: Kind) {
  <svg class="picture" viewBox="0 0 32 32" aria-hidden="true">
    match kind {
      :wheelchair => {
        <circle cx="12" cy="21" r="7.5"/>
        <circle cx="24" cy="26.5" r="2"/>
        <path d="M4 4h4l3 14h11l3 5h4M9.5 10.5H19V18"/>
      }
      :walker => {
        <path d="M6 28 9.5 7a3 3 0 0 1 3-2.5h7a3 3 0 0 1 3 2.5L25.5 24M8.2 15h15.6M4 28h4"/>
        <circle cx="26" cy="26.5" r="2.5"/>
      }
      :bed => {
        <path d="M5 9l8 7h14a2 2 0 0 1 2 2v3H11L2.5 13ZM4 21h7M7 21v5M26 21v5M5 26h4M24 26h4"/>
      }
    }
  </svg>
}

// A kind's picture on a patch of its color.
pub view Tile(kind: Kind) {
  <span class="tile kind-{kind.name}"><Picture kind={kind}/></span>
}

table Say              | text: Literal? {
  singular(kind: Kind) | `{kind, select, wheelchair {Wheelchair} walker {Walker} other {Folding bed}}`
  plural(kind: Kind)   | `{kind, select, wheelchair {Wheelchairs} walker {Walkers} other {Folding beds}}`
}

Say is translated
