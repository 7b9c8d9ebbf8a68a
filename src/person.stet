// A person in the register. A form shows the message that follows each `where`.

pub type GivenName = Text
  where not it.is_blank() and it.char_count() <= 60, "Enter a name of up to 60 characters."

pub type Source = Text
  where not it.is_blank() and it.char_count() <= 200,
    "Name the book and page, in up to 200 characters."

pub type ShortText = Text where it.char_count() <= 200, "Keep this to 200 characters."
pub type LongText = Text where it.char_count() <= 2_000, "Keep this to 2,000 characters."
pub type Year = Int where 1 <= it <= 2_200, "Enter a year, such as 1931."

// The books count generations (세) down from the founder, who is 1.
pub type Generation = Int where 1 <= it <= 150, "Enter a generation from 1 to 150."

// What the book says about someone.
pub data Details {
  name: GivenName,
  hanja: ShortText = "",
  other_names: ShortText = "",  // separated by commas
  born: Year? = none,
  branch: ShortText = "",  // the branch (파) that begins with them, if one does
  source: Source,
  note: LongText = "",
}

// `parent_id` is none for the oldest person who has been entered in a line.
pub data Person { details: Details, generation: Generation, parent_id: Text? = none }
