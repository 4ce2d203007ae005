// Where a household lives, how to ring it, and who looks after it.
import icons { Icon }
import ../../src/book { Contact }

pub view ContactLines(contact: Contact, volunteer: Str) {
  <ul class="contact">
    if not contact.address.is_blank() { <li><Icon name={icons.map_pin}/>{contact.address}</li> }
    if not contact.phone.is_blank() {
      <li>
        <Icon name={icons.phone}/><a href="tel:{contact.phone.replace(" ", "")}">{contact.phone}</a>
      </li>
    }
    <li><Icon name={icons.heart_handshake}/>{volunteer}</li>
  </ul>
}
