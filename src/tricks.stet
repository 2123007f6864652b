// The tricks, and how each is recognized from what happened to the customer's hand.
import ./hand { Sight }
import ./paddle

pub table Trick | title: Str      | worth: Int | recipe: Str {
  sky_high      | "Sky high"      | 8          | "as they lunge, swing up"
  limbo         | "Limbo"         | 8          | "as they lunge, swing down"
  reel_in       | "Reel in"       | 8          | "as they lunge, swing back"
  nose_tickler  | "Nose tickler"  | 10         | "as they lunge, swing toward them"
  somersault    | "Somersault"    | 10         | "as they lunge, flip"
  ding_dong     | "Ding dong"     | 14         | "wait beside the bell, and dodge into it"
  false_promise | "False promise" | 14         | "offer it, then dodge the lunge"
  empty_cone    | "Empty cone"    | 12         | "let them grab a nested cone, and twist"
  just_a_napkin | "Just a napkin" | 12         | "wrap a napkin, let them grab it, and twist"
  scoop_thief   | "Scoop thief"   | 16         | "let them grab your last cone, and twist"
  dunce_cap     | "Dunce cap"     | 16         | "flip, let them grab a cone, and twist"
  take_back     | "Take-back"     | 16         | "swing the scoop into the empty cone they hold"
}

// The tricks that come of a miss.
pub spec fn Trick.is_dodge(self) -> Bool {
  self is not :empty_cone | :just_a_napkin | :scoop_thief | :dunce_cap | :take_back
}

// Something that a hand felt.
pub type Touch =
  | air(expected: Sight, actual: Sight)  // it closed on the expected cone, which had gone
  | napkin                               // it was left holding one
  | cone(is_upside_down: Bool, was_last: Bool)
  | cone_taken  // the empty cone that it held was plucked away

pub fn recognize(touch: Touch) -> Trick {
  // A catch is never named as a dodge, nor a miss as a catch.
  claim (result is :just_a_napkin) == (touch is :napkin)
  claim (result is :empty_cone | :scoop_thief | :dunce_cap) == (touch is :cone(_, _))
  claim (result is :take_back) == (touch is :cone_taken)

  claim if touch is :cone(is_upside_down, was_last) {
    (result is :dunce_cap) == is_upside_down
      and (result is :scoop_thief) == (was_last and not is_upside_down)
  }

  // A miss is named as a dodge that fits it, and none that fits outranks that one.
  claim if touch is :air(expected, actual) {
    fits(result, expected, actual) and every other: Trick {
      if fits(other, expected, actual) { rank(other) >= rank(result) }
    }
  }

  match touch {
    :air(expected, actual) => recognize_dodge(expected, actual)
    :napkin => :just_a_napkin
    :cone(true, _) => :dunce_cap
    :cone(false, true) => :scoop_thief
    :cone(false, false) => :empty_cone
    :cone_taken => :take_back
  }
}

// Whether a trick describes a miss. Several may. A swing is what moves the scoop, and a flip is
// what makes the cone go some other way than the scoop does.
spec fn fits(trick: Trick, expected: Sight, actual: Sight) -> Bool {
  right = actual.tip.x - expected.tip.x
  down = actual.tip.y - expected.tip.y
  match trick {
    :false_promise => expected.is_offered
    :ding_dong =>
      -2 <= actual.tip.x - paddle.bell.x <= 2 and -2 <= actual.tip.y - paddle.bell.y <= 2
    :somersault =>
      actual.grip.x - expected.grip.x != right or actual.grip.y - expected.grip.y != down
    :sky_high => down < 0 and down <= right <= -down
    :limbo => -down <= right <= down
    :reel_in => right < down < -right
    :nose_tickler => -right < down < right
    :empty_cone | :just_a_napkin | :scoop_thief | :dunce_cap | :take_back => false
  }
}

spec fn rank(trick: Trick) -> Int {
  match trick {
    :false_promise => 1
    :ding_dong => 2
    :somersault => 3
    else => 4
  }
}

// The showiest description that fits wins.
fn recognize_dodge(expected: Sight, actual: Sight) -> Trick {
  if expected.is_offered { return :false_promise }
  if actual.tip.distance_to(paddle.bell) <= 2 { return :ding_dong }
  if actual.tilt() != expected.tilt() { return :somersault }

  right = actual.grip.x - expected.grip.x
  down = actual.grip.y - expected.grip.y
  if down.abs() >= right.abs() {
    if down < 0 { :sky_high } else { :limbo }
  } else {
    if right < 0 { :reel_in } else { :nose_tickler }
  }
}
