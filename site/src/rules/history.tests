import crc
import ./pair { Pupil }
import ./players { play_wildly }
import ./report { lines_of, tally }

fn summary(exam: Exam) -> List<Text> {
  Pupil.all.map(pupil => {
    (lines, habit) = (lines_of(exam, pupil), exam.pair.habit_of(pupil))
    landings = lines.map(line => "{line.entry.jump.actual.x},{line.entry.jump.actual.y}").join(" ")
    score = tally(lines)
    "{crc.crc32(0, landings)} {habit.strength} {habit.pull} {score.stars} {score.falls} "
      + score.grade().letter
  })
}

// A saved game is only its turns, so a change to any of these would rewrite games already played.
test "games that run into walls keep their landings, habits, stars, falls and grades" {
  expect [0, 1, 2].map(seed => summary(play_wildly(seed).history.replay()).join(", ")) == [
    "4278183005 332 12 9 23 D, 3565351075 366 51 8 22 D",
    "2897198828 329 10 10 23 D, 3189478849 348 32 8 22 D",
    "2547256737 336 17 9 24 D, 1853792150 348 32 9 24 D",
  ]
}

test "a game that was saved before there were courses is the ordinary test" {
  saved = json.decode<History>(`{"turns":["called_next",{"pointed":[400,366]}]}`)
  expect saved.course is none and saved.replay().place == Spot { x: 481, y: 340 }
}

test "a sports day plays back on its own course" {
  game = play_wildly(0, number: each(1, 500, 999))
  expect json.decode<History>(json.encode(game.history)).replay() == game.exam
}
