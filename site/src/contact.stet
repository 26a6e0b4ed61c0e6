// How to reach an architect.
import icons { Icon }
import ../../share/practice { Practice }

pub view Contact(practice: Practice) {
  <ul class="contact">
    if not practice.contact.is_blank() {
      <li><Icon name={icons.user}/>{practice.contact}</li>
    }
    if not practice.phone.is_blank() {
      <li>
        <Icon name={icons.phone}/>
        <a href="tel:{practice.phone.replace(" ", "")}">{practice.phone}</a>
      </li>
    }
    if practice.email is some(address) {
      recipient: Text = "{address}"
      <li>
        <Icon name={icons.mail}/>
        <a href="mailto:{recipient}">{recipient}</a>
      </li>
    }
  </ul>
  if not practice.notes.is_blank() { <p class="typed muted">{practice.notes}</p> }
}
