// The part of the opening card where the player picks the ordinary test or a sports day.
import ../game
import ../rules/course { last_course }

pub view Chooser() {
  <div class="row" role="radiogroup" aria-label="What to play">
    <Option label="Ordinary test" is_sports_day={false}/>
    <Option label="Sports day" is_sports_day={true}/>
  </div>
  if game.choice.is_sports_day {
    <p id="obstacles">
      "Clear a " <b class="hurdle">"hurdle"</b> " in the middle of a long jump. In the lanky body, "
      "take off or land close to a " <b class="banner">"banner"</b> ", or she’ll hit her head."
    </p>
    <div class="row">
      <label class="numbered">
        "Course number"
        <input
          id="course-number"
          inputmode="numeric"
          autocomplete="off"
          placeholder="1–{last_course}"
          aria-invalid={game.choice.shows_refusal()}
          aria-describedby="obstacles"
          value={game.choice.typed}
          on.input={game.choose(game.choice.with_typed(value))}
        />
      </label>
      <button
        type="button"
        on.click={game.choose(game.choice.with_course(1 + Random.below(last_course)))}
      >
        "Surprise me"
      </button>
    </div>
    if game.choice.shows_refusal() {
      <p role="alert">"Type a whole number from 1 to {last_course}."</p>
    }
  }
}

view Option(label: Str, is_sports_day: Bool) {
  <label>
    <input
      type="radio"
      name="event"
      checked={game.choice.is_sports_day == is_sports_day}
      on.change={game.choose(game.choice.with_sports_day(is_sports_day))}
    />
    {label}
  </label>
}
