// The part of the gym that's in view. It follows the runner, and shows more ahead than behind.
import ../game
import ./picture

pub var width = width_for_window()
pub var left = 0.0

live goal = (game.stance.ground.x - @width * 0.3).clamp(0.0, picture.width - @width).round()

// A tall window shows less of the gym, so that what it shows is large enough to point at.
fn width_for_window() -> F64 {
  (across, down) = Window.size()
  (900.0 * F64(across) / F64(max(down, 1))).clamp(740.0, 1400.0).round()
}

task fit_window {
  loop {
    await Window.wait_for(["resize"])
    @width = width_for_window()
    @left = @goal
  }
}

task follow_runner {
  run while @left != @goal

  var last_frame = await Window.next_frame()
  loop {
    now = await Window.next_frame()
    gap = (@goal - @left) * ((last_frame - now) / 130.0).exp()
    @left = if gap.abs() < 0.5 { @goal } else { @goal - gap }
    last_frame = now
  }
}
