// The question that comes before a game is torn up, whether a button or a link asks for that.
import widgets/dialog
import ./game

// This is for "Start over" and "Play again".
pub action ask() {
  skip if running

  _ = await offer("Start over?")
}

// Returns true if the player said yes, and the game has been torn up.
pub fn offer(question: Str) -> Bool {
  detail = "This tears up the report card, and both pupils forget what they’ve learned."
  is_agreed =
    await dialog.confirm(question, detail: detail, accept: "Tear it up", is_destructive: true)
  if is_agreed { game.start_over() }
  is_agreed
}
