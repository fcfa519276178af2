// How measurements are put to the player.

pub fn meters(centimeters: Int) -> Text { "{(F64(centimeters) / 100.0).to_fixed(2)} m" }

expect meters(205) == "2.05 m"
