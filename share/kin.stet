// The generations above an applicant, and what to call them.
import ./hangul { capitalized }

pub const most_forebears = 12

// How many generations above the applicant someone is. Their parent is 1.
pub type Back = Int where 1 <= it <= most_forebears, "Choose one of the generations."

// A name that a registrar would like to know. It's wanted `in_hanja` if that's all that differs.
pub data Wanted { back: Back, in_hanja: Bool = false }

pub fn Wanted.words(self) -> Text {
  "{relation(@back)}'s name{if @in_hanja { " in hanja" } else { "" }}"
}

// A place where a family may have miscounted. A generation that they left out would be this far
// back once it's put in.
pub type Doubt = left_out(Back) | one_too_many(Back)

// A blank goes in just before a name, and neither end of the answers is ever moved in or out.
pub fn Doubt.applies_to<Name>(self, forebears: [Name?]) -> Bool {
  match self {
    :left_out(back) =>
      back >= 2 and forebears.get(back - 1) is some(some(_)) and forebears.size < most_forebears
    :one_too_many(back) => 2 <= back < forebears.size
  }
}

// Every place where these answers may be miscounted.
pub fn doubts_about<Name>(forebears: [Name?]) -> List<Doubt> {
  claim every doubt: Doubt { result.has(doubt) == doubt.applies_to(forebears) }

  left_out = List.filled_by(most_forebears, i => Doubt.left_out(i + 1))
  too_many = List.filled_by(most_forebears, i => Doubt.one_too_many(i + 1))
  (left_out + too_many).filter(doubt => doubt.applies_to(forebears))
}

// This is put to the family, so it has nothing but their own answers in it.
pub fn Doubt.question<Name: Shown>(self, forebears: [Name?]) -> Text {
  match self {
    :left_out(back) => "Was there another generation between {mention(forebears, back - 1)} and {mention(forebears, back)}?"
    :one_too_many(back) => "Is {mention(forebears, back)} one generation too many?"
  }
}

// What a registrar can ask a family.
pub type Topic = name(Wanted) | doubt(Doubt)

// A reply to a doubt that leaves the answers as they are.
pub table Denial | words: Str {
  no             | "No"
  unknown        | "We don't know"
}

pub fn relation(back: Int) -> Text {
  match back {
    1 => "parent"
    2 => "grandparent"
    3 => "great-grandparent"
    else => "{back - 2}× great-grandparent"
  }
}

// Points to one of the answers, as in "동수 (the grandparent)".
pub fn mention<Name: Shown>(forebears: [Name?], back: Int) -> Text {
  answer = if forebears.get(back - 1) is some(some(name)) { "{name}" } else { "the blank" }
  "{answer} (the {relation(back)})"
}

pub fn title(back: Int) -> Text { capitalized(relation(back)) }

// The term that an older relative would use, when a descendant goes to ask them.
pub fn korean_term(back: Int) -> Text {
  match back {
    1 => "bumo"
    2 => "jobumo"
    3 => "jeungjobumo"
    4 => "gojobumo"
    else => "{back}-daejo"
  }
}

expect Wanted { back: 2, in_hanja: true }.words() == "grandparent's name in hanja"
expect title(3) == "Great-grandparent" and title(5) == "3× great-grandparent"
