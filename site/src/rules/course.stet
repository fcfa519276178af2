// A course is what the two pupils cross: a layout for each of three rounds.
import ./layout { Layout }

pub table Round | number: Int | title: Str {
  borrowed      | 1           | "Borrowed legs"
  returned      | 2           | "Your own legs"
  charged       | 3           | "Static"
}

pub const last_course = 999
pub type CourseNumber = Int where 1 <= it <= last_course

// A layout for each round. `number` is none for the ordinary test.
pub data Course { number: CourseNumber?, borrowed: Layout, returned: Layout, charged: Layout }
  where not borrowed.has_charged_mat() and not returned.has_charged_mat()

pub fn Course.layout(self, round: Round) -> read Layout {
  match round {
    :borrowed => @borrowed
    :returned => @returned
    :charged => @charged
  }
}
