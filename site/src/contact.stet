// How the screens name a household, and say where it lives and who looks after it.
import icons { Icon }
import messages
import ../../src/access { ShownHousehold }
import ../../src/book { Contact }

pub view ContactLines(contact: Contact, volunteer: Str) {
  <ul class="contact">
    if not contact.address.is_blank() { <li><Icon name={icons.map_pin}/>{contact.address}</li> }
    if not contact.phone.is_blank() {
      <li>
        <Icon name={icons.phone}/><a href="tel:{contact.phone.replace(" ", "")}">{contact.phone}</a>
      </li>
    }
    <li><Icon name={icons.heart_handshake}/>{volunteer}</li>
  </ul>
}

// A link to the household, if the person may see it.
pub view HouseholdName(household: ShownHousehold) {
  match household.own {
    some(own) => <a href="/households/{own.id}">{own.contact.name}</a>
    none => <span>{say(:unnamed(household.volunteer))}</span>
  }
}

table Say                  | text: Literal? {
  unnamed(volunteer: Text) | `One of {volunteer}’s households`
}

Say is translated
