import widgets/dialog
import ../rules/course { Course, Round }
import ../rules/exam { Exam }
import ../rules/pair { Pupil }
import ../rules/report { Grade, Line }
import ../words
import ./copy_link { CopyLink }
import ./jump_log { JumpLog }
import ./plots { Distances, Errors, FloorPlan }

table remark(pupil: Pupil, grade: Grade) -> Str {
  :pip   | :outstanding => "Sticks the landing at any height."
  :pip   | :excellent   => "Has grown a great deal this term."
  :pip   | :good        => "Lovely form, wherever it comes down."
  :pip   | :fair        => "Tends to get carried away."
  :pip   | :poor        => "Not what we meant by a floor routine."
  :greta | :outstanding => "A safe pair of anybody’s feet."
  :greta | :excellent   => "Good in other people’s shoes."
  :greta | :good        => "Keen. Please tell her there is no ball."
  :greta | :fair        => "Has fallen a little short."
  :greta | :poor        => "Knows the floor better than the caretaker."
}

pub view ReportCard(of: Exam, on.close) {
  <dialog.Dialog class="report light" aria-labelledby="report-title" on.close={on.close()}>
    <header class="masthead">
      <div>
        <div class="row">
          <small>
            "Physical education · "
            if of.course.number is some(number) {
              "sports day, course {number}"
            } else {
              "obstacle test"
            }
          </small>
          if of.course.number is some(number) { <CopyLink key={number} number={number}/> }
        </div>
        <h2 id="report-title">
          if of.is_over() { "Report card" } else { "Report card, so far" }
        </h2>
      </div>
      <button autofocus on.click={on.close()}>"Close"</button>
    </header>
    <div class="pupils">
      for pupil in Pupil.all {
        <PupilReport pupil={pupil} course={of.course} lines={report.lines_of(of, pupil)}/>
      }
    </div>
    <section>
      // This isn't in a pupil's key, which names only the things that she has hit.
      if of.course.number is not none {
        <small>
          "On the floor plans, a solid orange line is a hurdle, and a dashed blue one a banner."
        </small>
      }
      <small>
        "A star earns a mark and a fall loses one. It takes 8 for an A+, 4 for an A, and 0 for a B."
      </small>
      <h3>"Every jump"</h3>
      <JumpLog lines={report.lines(of)}/>
    </section>
  </dialog.Dialog>
}

view PupilReport(pupil: Pupil, course: Course, lines: [Line]) {
  live tally = report.tally(lines)

  <section class={pupil.name}>
    <header>
      <div>
        <h3>{pupil.title}</h3>
        <p class="tally">"{lines.size.with_noun("jump", "jumps")}, {words.score(@tally)}"</p>
      </div>
      if not lines.is_empty() { <strong class="grade">{@tally.grade().letter}</strong> }
    </header>
    if lines.is_empty() {
      <p class="remark">"Has yet to leave the ground."</p>
    } else {
      <p class="remark">{remark(pupil, @tally.grade())}</p>
      <Plots course={course} lines={lines}/>
    }
  </section>
}

view Plots(course: Course, lines: [Line]) {
  <figure>
    <figcaption>
      <b>"How far she went"</b>
      <span class="key">"borrowed legs"</span>
      <span class="key own">"her own"</span>
      if words.things_hit(lines.map(line => line.entry.jump)) is some(things) {
        <span class="key diamond">"hit {things}, shown as far as she would have gone"</span>
      }
    </figcaption>
    <div class="side-by-side"><Distances lines={lines}/><Errors lines={lines}/></div>
  </figure>
  <figure>
    <figcaption>
      <b>"Where she landed"</b>
      <span class="key hollow">"intended"</span>
      <span class="key">"actual"</span>
      <span>"✕ fell"</span>
    </figcaption>
    for round in Round.all {
      if lines.any(line => line.entry.round == round) {
        <FloorPlan round={round} layout={course.layout(round)} lines={lines}/>
      }
    }
  </figure>
}
