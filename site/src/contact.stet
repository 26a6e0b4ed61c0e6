// How to reach an architect.
import icons { Icon }
import ../../share/practice { Practice }

pub view Contact(practice: Practice) {
  <ul class="contact">
    if not practice.contact.is_blank() {
      <li><Icon name={icons.user}/>{practice.contact}</li>
    }
    if not practice.phone.is_blank() {
      <li>
        <Icon name={icons.phone}/>
        <a href={dial(practice.phone)}>{practice.phone}</a>
      </li>
    }
    if practice.email is some(address) {
      recipient: Text = "{address}"
      <li>
        <Icon name={icons.mail}/>
        <a href="mailto:{recipient}">{recipient}</a>
      </li>
    }
  </ul>
  if not practice.notes.is_blank() { <p class="typed muted">{practice.notes}</p> }
}

// A plus sign that's interpolated would be escaped, which not every phone understands.
fn dial(phone: Str) -> Href {
  number = phone.replace(" ", "")
  if number.strip_prefix("+") is some(digits) { "tel:+{digits}" } else { "tel:{number}" }
}
