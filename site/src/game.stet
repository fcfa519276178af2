// The test that's under way, and the act that's being shown.
import storage
import ./gym/acts { Act }
import ./rules/choice as choices { Choice, choice_of }
import ./rules/exam as rules { Exam }
import ./rules/history { History }
import ./rules/spot { Spot }
import ./sound

// Each tab has a test of its own, which outlasts a reload.
live saved = storage.slot("history", History {}, area: :tab, on.outside_change: show_saved())

pub var exam = @saved.value.replay()
pub var choice = choice_of(@saved.value.course)
pub var act = Act.resting
pub var progress = 0.0

// Whenever the player may take a turn, a reload would bring back the very test that's on screen.
tested claim if @is_listening or @is_between_crossings { @exam == @saved.value.replay() }

pub live stance = @act.stance(@progress, @exam.pupil(), @exam.place)

// A quick player needn't wait while she celebrates a landing.
pub live is_listening = @exam.phase == :crossing and @act is :resting | :landing(_)
pub live is_between_crossings = @exam.phase != :crossing and @act is :resting

pub fn point(spot: Spot) {
  if @is_listening and not catch_up() { make_move(spot) }
}

// A page that Back has brought from the browser's cache may have missed a later visit's turns.
// This returns true if so, and the click that was meant for the old picture is then dropped.
pub fn catch_up() -> Bool {
  known = @saved.value
  @saved.read_again()
  @saved.value != known
}

action make_move(spot: Spot) {
  restart if running

  // It's saved before she leaves the ground, so a reload can't take back a bad jump.
  @saved.change(it => it.turns.push(:pointed(i16(spot.x), i16(spot.y))))
  move = @exam.foresee(spot)
  await perform(acts.leading_to(move, @exam.layout().obstacles))
  _ = @exam.point(spot)
  await perform(acts.following(move, @exam.layout().obstacles))
}

// The course is saved as soon as it's chosen, and the gym behind the opening card shows it.
pub fn choose(take next: Choice) {
  if catch_up() or @exam.phase != :lining_up { return }
  number = next.number()
  @saved.change(it => it.course = number)
  (@exam, @choice) = (@saved.value.replay(), next)
}

pub type Answer = accepted | refused

// Calls the next runner, unless the opening card has a number that's no course's.
pub fn try_to_go_on() -> Answer {
  @choice = @choice.after_trying()
  if @choice.is_refused() {
    // Like any other move, this brings a page that has fallen behind up to date.
    _ = catch_up()
    return :refused
  }

  call_next()
  :accepted
}

action call_next() {
  skip if running

  if catch_up() { return }
  @saved.change(it => it.turns.push(:called_next))
  was_swapped = @exam.pair.is_swapped
  @exam.call_next()

  // Either act outlasts a double click, whose second half would otherwise make her jump.
  await perform([if @exam.pair.is_swapped == was_swapped { :stepping_up } else { :swapping }])
}

pub fn start_over() {
  @saved.set(History { course: @exam.course.number })
  show_saved()
}

fn show_saved() {
  make_move.stop()
  call_next.stop()

  // An opening card that's already up remembers whether the player has tried to begin.
  course = @saved.value.course
  @choice = if @exam.phase == :lining_up { @choice.with_course(course) } else { choice_of(course) }
  (@exam, @act) = (@saved.value.replay(), :resting)
}

fn perform(script: List<Act>) {
  for next in script {
    (@act, @progress) = (next, 0.0)
    sound.accompany(next)
    began = Clock.monotonic()
    while @progress < 1.0 {
      _ = await Window.next_frame()
      @progress = min(F64((Clock.monotonic() - began).ms()) / next.milliseconds(), 1.0)
    }
  }

  @act = :resting
}
