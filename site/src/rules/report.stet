// What goes on the report card.
import ./exam { Entry, Exam }
import ./pair { Pupil }

pub data Line { key number: Int, entry: Entry }

pub fn lines(exam: Exam) -> List<Line> {
  // There's exactly one line for each jump, in order.
  claim result.size == exam.pair.jumps.size
  claim every i in 0..result.size {
    result[i].number == i + 1 and result[i].entry.jump == exam.pair.jumps[i]
  }

  List.filled_by(exam.entries.size, i => Line { number: i + 1, entry: exam.entries[i] })
}

pub fn lines_of(exam: Exam, pupil: Pupil) -> List<Line> {
  lines(exam).filter(line => line.entry.jump.pupil == pupil)
}

pub data Tally { stars: Size, falls: Size }

pub fn tally(of: [Line]) -> Tally {
  Tally {
    stars: of.count(line => line.entry.has_star),
    falls: of.count(line => line.entry.surface is none),
  }
}

pub table Grade | letter: Str {
  outstanding   | "A+"
  excellent     | "A"
  good          | "B"
  fair          | "C"
  poor          | "D"
}

// A star earns a mark, and a fall loses one.
pub fn Tally.grade(self) -> Grade {
  marks = @stars - @falls
  if marks >= 8 { return :outstanding }
  if marks >= 4 { return :excellent }
  if marks >= 0 { return :good }
  if marks >= -5 { :fair } else { :poor }
}
