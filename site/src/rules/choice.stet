// What the player has chosen on the opening card, and whether to say that it's refused.
import ./course { CourseNumber }

// `typed` is what's in the field for the course number, and `is_from_link` says that a link put it
// there. `has_tried` is true once the player has tried to begin.
pub type Choice {
  pub readonly is_sports_day: Bool = false,
  pub readonly typed: Text = "",
  is_from_link: Bool = false,
  has_tried: Bool = false,
}

// The choice on an opening card that has just come up.
pub fn choice_of(chosen: CourseNumber?) -> Choice {
  claim result.number() == chosen and not result.is_refused()

  Choice {}.with_course(chosen)
}

pub fn choice_from_link(given: Str) -> Choice {
  claim result.number() == Choice {}.with_typed(given).number()

  // A bad link can't be taken for the ordinary test, and the card says so at once.
  claim result.number() is not none or result.is_refused()
  claim result.shows_refusal() == result.is_refused()

  Choice { is_sports_day: true, typed: given, is_from_link: true }
}

// What's in the field stays there, for when the player comes back to sports day.
pub fn Choice.with_sports_day(self, is_sports_day: Bool) -> Choice {
  Choice { ..self, is_sports_day }
}

pub fn Choice.with_typed(self, typed: Str) -> Choice {
  claim result.is_sports_day and result.typed == typed

  Choice { is_sports_day: true, typed, has_tried: @has_tried }
}

pub fn Choice.with_course(self, chosen: CourseNumber?) -> Choice {
  claim result.number() == chosen and not result.is_refused()

  number = chosen else return Choice { has_tried: @has_tried }
  @with_typed("{number}")
}

pub fn Choice.after_trying(self) -> Choice {
  // A player who can't begin is told why.
  claim result.shows_refusal() == @is_refused() and result.number() == @number()

  Choice { ..self, has_tried: true }
}

pub fn Choice.number(self) -> CourseNumber? {
  if not @is_sports_day { return none }
  CourseNumber.of(try @typed.trim().parse_digits(10))
}

pub fn Choice.is_refused(self) -> Bool { @is_sports_day and @number() is none }

// A blank isn't a mistake until the player has tried to begin, unless a link left it so.
pub fn Choice.shows_refusal(self) -> Bool {
  @is_refused() and (not @typed.is_empty() or @has_tried or @is_from_link)
}

test "only a whole number from 1 to 999 is a course" {
  for typed in ["0", "1000", "2.5", "abc", "", " ", "-1", "1e2", "1 2", "7x", "9".repeat(30)] {
    expect Choice { is_sports_day: true, typed }.is_refused()
    expect not Choice { is_sports_day: false, typed }.is_refused()
  }

  expect Choice { is_sports_day: true, typed: " 007 " }.number() == 7
  expect Choice { is_sports_day: false, typed: "7" }.number() is none
}
