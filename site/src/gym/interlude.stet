// The card that tells the story between crossings.
import ../game
import ../rules/course { Round }
import ../rules/legs { Body }
import ../starting_over
import ./chooser { Chooser }

data Caption { title: Text, story: Text, button: Text }

const opening = Caption {
  title: "Somebody touched the generator",
  story: "Pip is a tiny gymnast, Greta is a lanky goalkeeper, and they’re about to take the "
    + "obstacle test in each other’s bodies. Point where to land, and she’ll jump as hard as her "
    + "old legs would have needed. Grab the stars, and stay off the floor!",
  button: "Swap bodies",
}

fn caption_after(round: Round, runner: Body) -> Caption {
  match (round, runner) {
    (:borrowed, :lanky) => Caption {
      title: "Pip is across!",
      story: "Now for Greta, who has never had to try hard to go a long way. "
        + "She has a surprise coming.",
      button: "Next runner",
    }
    (:borrowed, :tiny) => Caption {
      title: "Just as they were getting the hang of it",
      story: "The generator is humming again. They’ll get their own legs back, "
        + "but they’ll keep every habit that they’ve just picked up.",
      button: "Swap back",
    }
    (:returned, :lanky) => Caption {
      title: "Greta is across!",
      story: "Pip is home in her own body too, but she has learned to jump like someone tall.",
      button: "Next runner",
    }
    (:returned, :tiny) => Caption {
      title: "The static has got into the mats",
      story: "In the last round, landing on a purple mat swaps them on the spot. "
        + "Keep an eye on whose name is over the runner’s head.",
      button: "Swap again",
    }
    (:charged, :lanky) => Caption {
      title: "The long legs are across!",
      story: "That leaves the short ones, and whoever has ended up in them.",
      button: "Next runner",
    }
    (:charged, :tiny) => Caption {
      title: "That’s the bell!",
      story: "The coach has written down every jump, and has a few questions.",
      button: "Read the report card",
    }
  }
}

pub view Interlude(on.report) {
  live is_opening = game.exam.phase == :lining_up
  live caption = if @is_opening {
    opening
  } else {
    caption_after(game.exam.round, game.exam.runner)
  }

  // On a short phone, giving the button the focus scrolls the title and the gym out of sight. So
  // may a reload, which goes back to the page's old place once it's drawn.
  task show_top_of_page {
    if not (@is_opening and Window.matches_media("(orientation: portrait)")) { return }
    await next_draw()
    Window.scroll("html", 0, 0)
  }

  fn go_on() {
    if game.exam.is_over() {
      on.report()
    } else if game.try_to_go_on() is :refused {
      Window.focus("course-number")
    }
  }

  <form
    class="interlude light"
    class.opening={@is_opening}
    class.sports-day={@is_opening and game.choice.is_sports_day}
    on.submit={go_on()}
  >
    <h2>{@caption.title}</h2>
    <p id="story">{@caption.story}</p>
    if @is_opening { <Chooser/> }
    if game.exam.is_over() and game.exam.course.number is none {
      <p>"For real obstacles, play again and choose sports day."</p>
    }
    <div class="row">
      <button class="primary" autofocus aria-describedby="story">{@caption.button}</button>
      if game.exam.is_over() {
        <button type="button" on.click={starting_over.ask()}>"Play again"</button>
      }
    </div>
  </form>
}
