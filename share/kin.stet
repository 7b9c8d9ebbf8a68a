// The generations above an applicant, and what to call them.
import ./hangul { capitalized }

pub const most_forebears = 12

// How many generations above the applicant someone is. Their parent is 1.
pub type Back = Int where 1 <= it <= most_forebears, "Choose one of the generations."

// A name that a registrar would like to know. It's wanted `in_hanja` if that's all that differs.
pub data Wanted { back: Back, in_hanja: Bool = false }

pub fn Wanted.words(self) -> Text {
  "{relation(@back)}'s name{if @in_hanja { " in hanja" } else { "" }}"
}

pub fn relation(back: Int) -> Text {
  match back {
    1 => "parent"
    2 => "grandparent"
    3 => "great-grandparent"
    else => "{back - 2}× great-grandparent"
  }
}

pub fn title(back: Int) -> Text { capitalized(relation(back)) }

// The term that an older relative would use, when a descendant goes to ask them.
pub fn korean_term(back: Int) -> Text {
  match back {
    1 => "bumo"
    2 => "jobumo"
    3 => "jeungjobumo"
    4 => "gojobumo"
    else => "{back}-daejo"
  }
}

expect Wanted { back: 2, in_hanja: true }.words() == "grandparent's name in hanja"
expect title(3) == "Great-grandparent" and title(5) == "3× great-grandparent"
