// What the firm knows about an architect's practice.
import email { Email }
import ./texts { Line, Name, Paragraph }

pub data Practice {
  name: Name,
  contact: Line = "",
  phone: Line = "",
  email: Email? = none,
  notes: Paragraph = "",
}
