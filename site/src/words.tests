const lanky: Legs = Body.lanky.legs
const nearly_lanky = Legs { strength: 485, pull: 185 }

expect meters(205) == "2.05 m"
expect tendency(lanky, lanky) == "Lands where you point"
expect tendency(nearly_lanky, lanky) == "Goes 3% too far"
expect advice(nearly_lanky, lanky) == "She’s got it. Point right where you want her."
expect advice(lanky, Body.tiny.legs) == "Point past where you want her, and a little to her left."
