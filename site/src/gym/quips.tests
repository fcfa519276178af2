import ../rules/flights { flights_in }
import ../rules/players { play_wildly }

test "she talks about the wall whenever one has stopped her, and at no other time" {
  for flight in flights_in(play_wildly(each(0..20)).exam) {
    for turn in 0..3 {
      expect on_landing(flight.entry, turn).contains("wall") == flight.is_stopped()
    }
  }
}

test "on sports day, she talks about whatever stopped her, and about nothing else that could have" {
  for flight in flights_in(play_wildly(0, number: each(1..=20)).exam) {
    for turn in 0..3 {
      for thing in ["wall", "hurdle", "banner"] {
        expect on_landing(flight.entry, turn).contains(thing) == (flight.stopped_by() == thing)
      }
    }
  }
}
