// What's written down about a person. A form shows the message that follows each `where`.

pub type Name = Text
  where not it.is_blank() and it.char_count() <= 100, "Enter a name of up to 100 characters."

// A phone number or an email address.
pub type Reach = Text
  where not it.is_blank() and it.char_count() <= 200, "Enter a phone number or an email address."

pub type Note = Text where it.char_count() <= 1_000, "Keep the note to 1,000 characters."
