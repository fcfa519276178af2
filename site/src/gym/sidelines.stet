// What's under the gym: how each pupil is coping, and what the coach has to say.
import ../game
import ../rules/course { Round }
import ../rules/legs { familiarity }
import ../rules/pair { Pupil }
import ../rules/report
import ../words
import ./figure { Head }

pub view Sidelines() {
  <div class="sidelines">
    <PupilCard pupil={:pip}/>
    <Coach/>
    <PupilCard pupil={:greta}/>
  </div>
}

view PupilCard(pupil: Pupil) {
  live body = game.exam.pair.body_of(pupil)
  live habit = game.exam.pair.habit_of(pupil)
  live percent = familiarity(@habit, @body.legs)
  live is_running = game.exam.phase == :crossing and game.exam.pupil() == pupil

  <section class="pupil {pupil.name}" class.running={@is_running} aria-label={pupil.title}>
    <svg viewBox="-42 -42 76 76" aria-hidden="true"><Head body={@body} mood={:calm}/></svg>
    <div>
      <h2>{pupil.title} <small>" on {words.whose_legs(pupil, @body)}"</small></h2>
      <p>{words.tendency(@habit, @body.legs)}</p>
      <div class="learning">
        <div class="track"><div style.width="{@percent}%"></div></div>
        <small>"{@percent}% used to them"</small>
      </div>
    </div>
  </section>
}

view Coach() {
  live round = game.exam.round
  live tally = report.tally(report.lines(game.exam))
  live habit = game.exam.pair.habit_of(game.exam.pupil())

  <section class="coach" aria-label="The coach">
    <header>
      <h2>
        if game.exam.course.number is some(number) { "Course {number} · " }
        "Round {@round.number} of {Round.all.size}: {@round.title}"
      </h2>
      <span>{words.score(@tally)}</span>
    </header>
    <div role="status">
      if game.exam.this_crossing().last() is some(entry) {
        <p>{words.commentary(entry)}</p>
      } else {
        <p>"Click or tap to jump, or on her own mat to run. The arrow keys and Enter work too."</p>
      }
      if game.exam.phase == :crossing {
        <p class="advice">{words.advice(@habit, game.exam.runner.legs)}</p>
      }
    </div>
  </section>
}
