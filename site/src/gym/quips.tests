import ../rules/flights { flights_in }
import ../rules/players { play_wildly }

test "she talks about the wall whenever one has stopped her, and at no other time" {
  for flight in flights_in(play_wildly(each(0..20)).exam) {
    for turn in 0..3 {
      expect on_landing(flight.entry, turn).contains("wall") == flight.is_stopped()
    }
  }
}
