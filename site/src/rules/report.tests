test "the grades change at 8, 4, 0 and -5 marks" {
  grades = [1, 2, 5, 6, 9, 10, 14, 15].map(falls => Tally { stars: 9, falls }.grade().letter)
  expect grades.join(" ") == "A+ A A B B C C D"
}
