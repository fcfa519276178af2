// The two bodies, and the minds that are in them.
import ../game
import ../rules/legs { Body }
import ../rules/spot { Spot }
import ./acts { Act, arch, eased }
import ./effects { Bubble, Effects }
import ./figure { Figure, NameTag, head_of }
import ./picture { Point }
import ./quips

const waiting_spot = Spot { x: 120, y: 335 }
const resting_spot = Spot { x: 2370, y: 170 }
const tag_height = 56.0

live runner = game.exam.runner
live watcher: Body = if @runner == :lanky { :tiny } else { :lanky }
live watching_pupil = game.exam.pair.pupil_in(@watcher)
live watchers_act: Act = if game.act is :swapping { :swapping } else { :resting }
live watchers_spot = if @watcher == :tiny { waiting_spot } else { resting_spot }
live watchers_stance = @watchers_act.stance(game.progress, @watching_pupil, @watchers_spot)

live quip: Text = match game.exam.this_crossing().last() {
  some(entry) if entry.jump.pupil == game.exam.pupil() =>
    quips.on_landing(entry, game.exam.entries.size)
  else => quips.on_finding_herself_in(game.exam.pupil(), @runner)
}

pub view Cast() {
  live runners_head = head_of(@runner, game.stance)
  live watchers_head = head_of(@watcher, @watchers_stance)

  <Effects act={game.act} progress={game.progress}/>
  <Figure body={@watcher} pupil={@watching_pupil} stance={@watchers_stance}/>
  <Figure body={@runner} pupil={game.exam.pupil()} stance={game.stance}/>
  if game.act is :swapping {
    bolt = lightning(@watchers_head.raised(22.0), @runners_head.raised(22.0), game.progress)
    <g fill="none" stroke-linejoin="round">
      <path d={bolt} stroke="#8a63e8" stroke-width="11" opacity="0.7"/>
      <path d={bolt} stroke="#fff7c2" stroke-width="4"/>
    </g>
  }
  <NameTag pupil={@watching_pupil} at={tag_place(@watchers_head, @runners_head)}/>
  <NameTag pupil={game.exam.pupil()} at={tag_place(@runners_head, @watchers_head)}/>
  if game.exam.phase == :crossing
      and game.act is not :crouching(_) | :flying(_) | :soaring(_) | :dropping(_) | :swapping {
    <Bubble text={@quip} at={@runners_head.raised(tag_height + 26.0)}/>
  }
}

// During a swap, each name flies over from the head that it has left.
fn tag_place(head: Point, other_head: Point) -> Point {
  if game.act is not :swapping { return head.raised(tag_height) }
  peak = if head.x > other_head.x { 110.0 } else { 45.0 }
  on_the_way = other_head + (head - other_head) * eased(game.progress)
  on_the_way.raised(tag_height + arch(game.progress) * peak)
}

fn lightning(from: Point, to: Point, progress: F64) -> Text {
  kinks = ((to.x - from.x).abs() / 30.0).to_int_clamped(8, 60)
  var path = "M{from.svg()}"
  for kink in 1..kinks {
    share = F64(kink) / F64(kinks)
    jitter = (F64(kink) * 2.6 + (progress * 12.0).floor() * 1.9).sin() * 16.0
    path.add("L{(from + (to - from) * share).raised(jitter + arch(share) * 30.0).svg()}")
  }

  "{path}L{to.svg()}"
}
