// What goes on the report card.
import ./exam { Entry, Exam }
import ./pair { Pupil }

pub data Line { key number: Int, entry: Entry }

pub fn lines(exam: Exam) -> List<Line> {
  // There's exactly one line for each jump, in order.
  claim result.size == exam.pair.jumps.size
  claim every i in 0..result.size {
    result[i].number == i + 1 and result[i].entry.jump == exam.pair.jumps[i]
  }

  claim every i in 0..result.size { result[i].entry == exam.entries[i] }

  List.filled_by(exam.entries.size, i => Line { number: i + 1, entry: exam.entries[i] })
}

pub fn lines_of(exam: Exam, pupil: Pupil) -> List<Line> {
  // She has every jump that she made, in either body, and none of the other pupil's.
  claim result.size == exam.pair.jumps.count(jump => jump.pupil == pupil)
  claim every line in result { line.entry.jump.pupil == pupil }

  // Each comes once, in order, under the number that it has in the table.
  claim every i in 1..result.size { result[i - 1].number < result[i].number }
  claim every line in result { exam.entries.get(line.number - 1) == line.entry }

  lines(exam).filter(line => line.entry.jump.pupil == pupil)
}

pub data Tally { stars: Size, falls: Size }

pub fn tally(of: [Line]) -> Tally {
  claim result.stars == of.count(line => line.entry.has_star)
  claim result.falls + of.count(line => line.entry.surface is not none) == of.size

  Tally {
    stars: of.count(line => line.entry.has_star),
    falls: of.count(line => line.entry.surface is none),
  }
}

pub table Grade | letter: Str {
  outstanding   | "A+"
  excellent     | "A"
  good          | "B"
  fair          | "C"
  poor          | "D"
}

// A star earns a mark, and a fall loses one.
pub fn Tally.grade(self) -> Grade {
  // These are the bounds that are printed on the card.
  claim (result == :outstanding) == (@stars >= @falls + 8)
  claim (result == :excellent) == (@falls + 4 <= @stars < @falls + 8)
  claim (result == :good) == (@falls <= @stars < @falls + 4)

  marks = @stars - @falls
  if marks >= 8 { return :outstanding }
  if marks >= 4 { return :excellent }
  if marks >= 0 { return :good }
  if marks >= -5 { :fair } else { :poor }
}

// Grade lists the best first.
pub proof fn doing_better_never_lowers_a_grade(better: Tally, worse: Tally) {
  require better.stars >= worse.stars and better.falls <= worse.falls
  claim Int(better.grade()) <= Int(worse.grade())
}
