// What the player has chosen on the opening card.
import ./course { CourseNumber }

// `typed` is what's in the field for the course number, and `is_from_link` says a link put it
// there.
pub data Choice { is_sports_day: Bool = false, typed: Text = "", is_from_link: Bool = false }

pub fn choice_of(chosen: CourseNumber?) -> Choice {
  claim result.number() == chosen and not result.is_refused()

  number = chosen else return Choice {}
  Choice { is_sports_day: true, typed: "{number}" }
}

pub fn choice_from_link(given: Str) -> Choice {
  claim result.number() == Choice { is_sports_day: true, typed: given }.number()

  // A bad link can't be taken for the ordinary test.
  claim result.number() is not none or result.is_refused()

  Choice { is_sports_day: true, typed: given, is_from_link: true }
}

pub fn Choice.number(self) -> CourseNumber? {
  if not @is_sports_day { return none }
  CourseNumber.of(try @typed.trim().parse_digits(10))
}

pub fn Choice.is_refused(self) -> Bool { @is_sports_day and @number() is none }

test "only a whole number from 1 to 999 is a course" {
  for typed in ["0", "1000", "2.5", "abc", "", " ", "-1", "1e2", "1 2", "7x", "9".repeat(30)] {
    expect Choice { is_sports_day: true, typed }.is_refused()
    expect not Choice { is_sports_day: false, typed }.is_refused()
  }

  expect Choice { is_sports_day: true, typed: " 007 " }.number() == 7
  expect Choice { is_sports_day: false, typed: "7" }.number() is none
}
