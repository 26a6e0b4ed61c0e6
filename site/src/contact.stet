// How to reach an architect.
import icons { Icon }
import unicode
import ../../share/practice { Practice }

pub view Contact(practice: Practice) {
  <ul class="contact">
    if not practice.contact.is_blank() {
      <li><Icon name={icons.user}/>{practice.contact}</li>
    }
    if not practice.phone.is_blank() {
      <li>
        <Icon name={icons.phone}/>
        if dial(practice.phone) is some(link) {
          <a href={link}>{practice.phone}</a>
        } else {
          {practice.phone}
        }
      </li>
    }
    if practice.email is some(address) {
      recipient: Text = "{address}"
      <li>
        <Icon name={icons.mail}/>
        <a href="mailto:{recipient}">{recipient}</a>
      </li>
    }
  </ul>
  if not practice.notes.is_blank() { <p class="typed muted">{practice.notes}</p> }
}

// Returns none if there's nothing to dial.
fn dial(phone: Str) -> Href? {
  (number, _) = unicode.split_prefix_where(phone, c => not ends_number(c))
  (before_digits, _) = unicode.split_prefix_where(number, c => not unicode.is_digit(c))
  is_international = before_digits.has('+')

  // "(0)" marks a digit that's only dialed from inside the country.
  dialed = if is_international { number.replace("(0)", "") } else { number }
  var digits = ""
  for c in dialed.chars {
    if unicode.digit_value(c) is some(digit) { digits += "{digit}" }
  }

  if digits.is_empty() { return none }

  // A plus sign that's interpolated would be escaped, which not every phone understands.
  if is_international { "tel:+{digits}" } else { "tel:{digits}" }
}

// What follows is an extension, a second number or a remark.
fn ends_number(c: Char) -> Bool { unicode.is_letter(c) or c is ',' | '/' | '#' }
