// How a customer's hand goes after a cone. It knows nothing of the real paddle, only the sight that
// it's given, so that reach.stet can hold each sight back for the reaction delay.
import ./geometry { Point }

// What the paddle looks like on one tick.
pub data Sight { tip: Point, grip: Point, has_cone: Bool, is_offered: Bool }

// The way from the scoop to the cones, which changes as they flip.
pub fn Sight.tilt(self) -> Point { @grip.moved(-@tip.x, -@tip.y) }

// The numbers are the ticks that are left.
pub type Pose =
  | resting
  | stalking
  | winding_up(Size)
  | lunging(Size)
  | snapping      // closes on this tick, on whatever is there
  | closed(Size)  // stays still while its owner takes in what happened

pub const rest = Point { x: 66, y: 24 }
pub const lunge_ticks = 10

// Longer than any reaction delay, as `Reach.step` proves, so that nobody acts on what they feel any
// sooner.
pub const closed_ticks = 36

const farthest_x = 33
const speed = 2
const pounce_distance = 9

pub type Hand {
  pub readonly at: Point = rest,
  pub readonly pose: Pose = :resting,
  // The cone that it's going for.
  pub readonly target: Sight? = none,
  // Varies the wind-up from one try to the next, so that the player has to watch.
  rhythm: u8,
}
  // A hand closes exactly where it saw a cone, and never by the stall.
  claim if @pose is :snapping | :closed(_) {
    @target is some(seen) and @at == seen.grip and seen.has_cone and @at.x >= farthest_x
  }

pub fn Hand.new(rhythm: u8) -> Hand { Hand { rhythm } }

fn is_tempting(sight: Sight) -> Bool { sight.has_cone and sight.grip.x >= farthest_x }

// Moves for one tick. `seen` is none until the customer has taken in their first sight.
pub fn Hand.step(edit self, seen: Sight?) {
  // It only closes at the end of a lunge, on what it's shown. Then it stays put for its full time.
  claim if @pose is :snapping { old @pose is :lunging(_) and @target == seen }
  claim (@pose is :closed(_)) == (old @pose is :snapping or old @pose is :closed(left) and left > 1)
  claim if @pose is :closed(left) {
    @at == old @at and left == if old @pose is :closed(before) { before - 1 } else { closed_ticks }
  }

  // A lunge only begins at a cone that was seen to hold still.
  claim if @pose is :lunging(_) and old @pose is not :lunging(_) {
    seen is some(now) and now.has_cone and old @target is some(before) and now.grip == before.grip
  }

  if @pose is :snapping {
    @pose = :closed(closed_ticks)
  } else if @pose is :closed(left) and left > 1 {
    @pose = :closed(left - 1)
  } else if seen is some(sight) and is_tempting(sight) {
    @chase(sight)
  } else {
    @pose = :resting
    @target = none
    @at = @at.toward(rest, speed)
  }
}

// A hand only pounces on a cone that it has seen hold still. Once it lunges it's committed, and
// follows the cone as well as it can.
fn Hand.chase(edit self, sight: Sight) {
  require is_tempting(sight)

  is_still = @target?.grip == sight.grip
  @target = sight
  match @pose {
    :lunging(left) if left > 1 => {
      @at = @at.partway(sight.grip, 1, left)
      @pose = :lunging(left - 1)
    }
    :lunging(_) => {
      @at = sight.grip
      @pose = :snapping
    }
    :winding_up(left) if is_still => {
      @pose = if left > 1 { :winding_up(left - 1) } else { :lunging(lunge_ticks) }
    }
    else => {
      perch = sight.grip.moved(pounce_distance, 0)
      @at = @at.toward(perch, speed)
      @pose = :stalking
      if is_still and @at == perch { @wind_up(sight) }
    }
  }
}

// Nobody hesitates for long over an ice cream that's held out to them.
fn Hand.wind_up(edit self, sight: Sight) {
  @rhythm = @rhythm *% 5 +% 3
  @pose = :winding_up(if sight.is_offered { 4 } else { 8 + Int(@rhythm) % 9 })
}
