// What can keep a jump from coming down where it would have.
import ./obstacle { Hit }

pub type Stop = obstacle(Hit) | wall

// The player is told of these by their names, and in this order.
pub type StopKind = hurdle | banner | wall

pub fn Stop.kind(self) -> StopKind {
  claim (result == :hurdle) == (self is :obstacle(hit) and hit.obstacle.kind == :hurdle)
  claim (result == :banner) == (self is :obstacle(hit) and hit.obstacle.kind == :banner)

  :obstacle(hit) = self else return :wall
  match hit.obstacle.kind {
    :hurdle => :hurdle
    :banner => :banner
  }
}
