// What's said about the play: the customer's remarks, the latest result and the advice.
import ./day { Day }
import ./demeanor { Verdict, is_restless, showing_reaction, verdict }
import ./mood { Mood, max_delight }
import ./tricks { Trick }
import ./visit { Visit }

table exclamation(trick: Trick) -> Str {
  :sky_high      => "Whoa, up there!"
  :limbo         => "Down there now?"
  :reel_in       => "Come back here!"
  :nose_tickler  => "Ha! My nose!"
  :somersault    => "How does it stay on?"
  :ding_dong     => "Ha ha! Ding dong!"
  :false_promise => "But you promised!"
  :empty_cone    => "Got it! ...It's empty?"
  :just_a_napkin => "A napkin?! Ha ha!"
  :scoop_thief   => "Where's my scoop?"
  :dunce_cap     => "Is it a hat?"
  :take_back     => "Not even the cone?!"
}

table parting_words(feeling: Verdict) -> Str {
  :fed_up   => "Finally."
  :let_down => "Oh. Is that it?"
  :happy    => "That was fun!"
  :thrilled => "Bravo! Teşekkürler!"
}

const complaints = ["Seen that one.", "That again?", "Is that all you know?"]

pub fn remark(day: Day) -> Str? {
  visit = day.visit
  if day.phase is :greeting(_) {
    return if day.line.is_insisting() { "I won't go back twice!" } else { visit.customer.greeting }
  }

  if visit.ending is some(ending) {
    return match ending {
      :served => parting_words(verdict(visit.mood))
      :snatched => "Too slow! It's mine!"
      :stormed_off => "Keep your ice cream!"
      :out_of_cones => "No cones? Really?"
    }
  }

  if visit.mood.is_annoyed() { return "Just GIVE it to me!" }
  if showing_reaction(visit) is some(last) {
    if last.is_fresh { return exclamation(last.trick) }
    repeats = visit.mood.tricks.count(trick => trick == last.trick) - 1
    return complaints[min(repeats, complaints.size) - 1]
  }

  if is_restless(visit.mood) { "All right, very funny..." } else { none }
}

pub data Banner { text: Text, is_good: Bool, is_close_shave: Bool = false }

pub fn banner(visit: Visit) -> Banner? {
  if visit.ending is some(ending) {
    text = match ending {
      :served => "Served! Tip ₺{visit.tip()}"
      :snatched => "Snatched! Half tip ₺{visit.tip()}"
      :stormed_off => "Stormed off! No tip"
      :out_of_cones => "Out of cones! No tip"
    }

    return Banner { text, is_good: ending is :served }
  }

  last = try showing_reaction(visit)

  // There's no change if their delight was already full, or gone.
  points = if last.change > 0 {
    " +{last.change}"
  } else if last.change < 0 {
    " {last.change}"
  } else {
    ""
  }

  is_close_shave = last.is_close_shave
  if not last.is_fresh {
    return Banner { text: "{last.trick.title} again{points}", is_good: false, is_close_shave }
  }

  heart = if last.trick == visit.mood.favorite { " ♥" } else { "" }
  seen = if visit.mood.watched.has(last.trick) { " (seen from the line)" } else { "" }
  Banner { text: "{last.trick.title}!{points}{heart}{seen}", is_good: true, is_close_shave }
}

pub table Cue | text: Str {
  ready       | "ready"
  dodge       | "NOW!"
  twist       | "TWIST!"
}

// Shown over the hand, so that the player needn't look away from it. There's no call to twist
// during an offer, when the player wants to be caught.
pub fn cue(visit: Visit) -> Cue? {
  if visit.ending is not none { return none }
  if visit.is_held() and not visit.paddle.is_offered { return :twist }
  match visit.reach.hand.pose {
    :winding_up(_) => :ready
    // The quickest customers can still see a move that's made as the lunge begins.
    :lunging(left) => if left <= visit.reach.delay { :dodge } else { :ready }
    :resting | :stalking | :snapping | :closed(_) => none
  }
}

fn how_to(trick: Trick) -> Text { "{trick.title}: {trick.recipe}." }

// The stations run from 10 at the top to 22 at the bottom, and forward as far as 55.
spec fn is_ruled_out(trick: Trick, visit: Visit) -> Bool {
  (cones, station) = (visit.cones, visit.paddle.station())
  (trick is :take_back and cones.on_paddle == 3)
    or (trick is :empty_cone and cones.on_paddle + cones.in_stack < 2)
    or (trick is :sky_high and station.y == 10)
    or (trick is :limbo and station.y == 22)
    or (trick is :nose_tickler and station.x == 55)
}

// The most urgent thing for the player to know.
pub fn advice(day: Day) -> Text {
  // **During a turn, the advice never gives the recipe of a trick that's ruled out.**
  claim before how_to(named) {
    day.phase is :greeting(_) or not is_ruled_out(named, day.visit)
  }

  visit = day.visit
  match day.phase {
    :greeting(_) => "Enter begins. ♥ {how_to(visit.mood.favorite)}"
    :teasing => advice_in_turn(visit)
    :farewell(_) | :closed(_) => ""
  }
}

// Each of these comes ahead of those below it.
fn advice_in_turn(visit: Visit) -> Text {
  if visit.is_held() {
    "Caught! Space twists free, and Enter gives in gracefully."
  } else if visit.paddle.is_offered and visit.cones.on_paddle > 0 {
    // Nobody takes a bare scoop, so an offer of one gets the usual advice.
    advice_in_offer(visit)
  } else if should_take_back(visit) {
    how_to(:take_back)
  } else if visit.cones.on_paddle == 0 {
    "Nobody reaches for a bare scoop. C fetches a cone."
  } else if reason_to_serve(visit.mood) is some(reason) {
    reason
  } else if visit.paddle.is_drawn_back() {
    "That's out of their reach. Swing forward to tempt them."
  } else {
    what_next(visit)
  }
}

// While a False promise is fresh the player has a choice to make, and needs to see both sides of
// it. After that, a Take-back comes first, since the hand will soon drop its cone.
fn advice_in_offer(visit: Visit) -> Text {
  if not visit.mood.tricks.has(:false_promise) {
    "Hold still to serve, or dodge the lunge for a False promise."
  } else if should_take_back(visit) {
    how_to(:take_back)
  } else {
    "Hold still, and let them take it."
  }
}

fn should_take_back(visit: Visit) -> Bool {
  // Even a repeat is worth it, to save the day's last cone.
  is_last_cone = visit.cones.in_stack + visit.cones.on_paddle == 0
  is_worth_taking = is_last_cone or not visit.mood.tricks.has(:take_back)
  visit.cones.in_hand is :cone(_) and is_worth_taking and can_do(:take_back, visit)
}

fn reason_to_serve(mood: Mood) -> Str? {
  if mood.is_annoyed() { return "The tip is melting away. Enter serves the scoop!" }
  if mood.delight == max_delight { return "They couldn't be happier. Enter serves the scoop." }
  if is_restless(mood) { "Their patience is nearly gone. Enter serves it." } else { none }
}

fn what_next(visit: Visit) -> Text {
  mood = visit.mood
  if suggestion(visit) is some(trick) {
    if trick == mood.favorite { "♥ {how_to(trick)}" } else { how_to(trick) }
  } else if Trick.all.all(trick => mood.tricks.has(trick)) {
    "They've seen it all. Enter serves the scoop."
  } else {
    "No fresh trick can be done from here. Enter serves the scoop."
  }
}

// A fresh trick that can be done: the favorite, or else one that they haven't watched if there is
// any.
fn suggestion(visit: Visit) -> Trick? {
  mood = visit.mood
  choices = Trick.all.filter(trick => not mood.tricks.has(trick) and can_do(trick, visit))
  if choices.has(mood.favorite) { return mood.favorite }
  choices.first_where(trick => not mood.watched.has(trick)) else choices.first()
}

fn can_do(trick: Trick, visit: Visit) -> Bool {
  match trick {
    :take_back => visit.cones.has_room()
    :empty_cone => visit.cones.on_paddle + visit.cones.in_stack >= 2
    :sky_high => visit.paddle.can_swing(:up)
    :limbo => visit.paddle.can_swing(:down)
    :nose_tickler => visit.paddle.can_swing(:forward)
    else => true
  }
}
