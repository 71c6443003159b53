// Why the game won't do what the player asks, whether that's a move or a week's choice.
import ./flock { Bird }
import ./herd

// Whatever is refused takes no time.
pub type Refusal =
  | fenced
  | cow_in_the_way
  | bird_in_the_way(Bird)
  | too_far(herd.Id)  // to ride
  | too_late          // for any move
  | too_weak          // to fly to another pasture
