// A customer's delight and patience, and the tip that comes of them.
import ./customers { Purse }
import ./tricks { Trick }

pub const max_delight = 100
pub type Delight = Int where 0 <= it <= max_delight

const starting_delight = 10
const cost_per_repeat = 5
pub const close_shave_bonus = 6

// Once patience has run out, a point of delight is lost this often.
const ticks_per_point = 3

// However little delight is left, an annoyed customer waits this many ticks before leaving.
const last_chance = 75

pub type Mood {
  pub readonly delight: Delight,
  // The ticks until delight starts turning into annoyance. It's negative after that.
  pub readonly patience: Int,
  // This trick is worth double while it's fresh.
  pub readonly favorite: Trick,
  // They saw these from the line, so each is worth half, though it's still fresh.
  pub readonly watched: List<Trick>,
  // The tricks that have been done to them.
  pub readonly tricks: List<Trick> = [],
}

// `warmth` is the delight that they've gained in the line.
pub fn Mood.new(
  patience: Size,
  favorite: Trick,
  warmth: Size = 0,
  take watched: List<Trick> = [],
) -> Mood {
  require starting_delight + warmth <= max_delight

  claim result.tricks.is_empty() and result.patience == patience and result.favorite == favorite
  claim result.delight == 10 + warmth and result.watched == old watched

  Mood { delight: starting_delight + warmth, patience, favorite, watched }
}

// What a trick is worth to this customer while it's fresh.
pub fn Mood.worth(self, trick: Trick) -> Int {
  // A watched trick is worth exactly half, and the favorite still doubles that.
  spec in_full = trick.worth * if trick == @favorite { 2 } else { 1 }
  claim if @watched.has(trick) { 2 * result == in_full } else { result == in_full }

  worth = if @watched.has(trick) { trick.worth / 2 } else { trick.worth }
  if trick == @favorite { 2 * worth } else { worth }
}

pub fn Mood.is_annoyed(self) -> Bool { @patience < 0 }

pub fn Mood.has_had_enough(self) -> Bool { @patience <= -last_chance and @delight == 0 }

// At most this many ticks of waiting pass before they've had enough.
pub spec fn Mood.ticks_to_sour(self) -> Int {
  since_last_point = max(-@patience, 0) % ticks_per_point
  draining = if @delight == 0 { 0 } else { @delight * ticks_per_point - since_last_point }
  max(@patience + last_chance, 0) + draining
}

// The most that one fresh trick can add to `ticks_to_sour`. The best is a favorite Ding dong or
// False promise with a close shave, for 2 * 14 + 6 = 34 points, and each takes 3 ticks to drain
// away.
pub const most_ticks_bought = 102

pub spec fn Mood.fresh_tricks(self) -> Int { count_unseen(@tricks) }

spec fn count_unseen(seen: [Trick]) -> Int { Trick.all.count(trick => not seen.has(trick)) }

proof fn one_more_seen(seen: [Trick], trick: Trick) {
  claim count_unseen(seen + [trick]) == count_unseen(seen) - Int(not seen.has(trick))

  count_differs_at(
    Trick.all,
    Int(trick),
    other => not seen.has(other),
    other => not (seen + [trick]).has(other),
  )
}

// **Fresh tricks build delight, and repeats wear it down,** until it's full or gone.
pub spec fn is_moved_by(trick: Trick, before: Mood, after: Mood) -> Bool {
  if before.tricks.has(trick) {
    after.delight < before.delight or after.delight == 0
  } else {
    after.delight > before.delight or after.delight == max_delight
  }
}

pub fn Mood.enjoy(edit self, trick: Trick, is_close_shave: Bool = false) {
  proved require if is_close_shave { trick.is_dodge() }

  claim is_moved_by(trick, old self, self)
  claim @tricks == old @tricks + [trick] and @patience == old @patience
  claim @favorite == old @favorite and @watched == old @watched

  // A fresh trick adds its worth to them, and each repeat costs five points more than the last.
  spec is_repeat = (old @tricks).has(trick)
  spec usual = if is_repeat {
    max(old @delight - 5 * (old @tricks).count_of(trick), 0)
  } else {
    min(old @delight + (old self).worth(trick), 100)
  }

  claim if not is_close_shave { @delight == usual }

  // A close shave leaves six points more, unless a repeat would then fail to wear delight down.
  claim if is_close_shave {
    @delight
      == if is_repeat and usual + 6 >= old @delight {
        max(old @delight - 1, 0)
      } else {
        min(usual + 6, 100)
      }
  }

  // Holding your nerve never does worse than dodging early.
  claim usual <= @delight <= usual + 6

  // Only a fresh trick buys time, and it uses one up.
  claim if (old @tricks).has(trick) {
    @fresh_tricks() == (old self).fresh_tricks() and @ticks_to_sour() <= (old self).ticks_to_sour()
  } else {
    @fresh_tricks() == (old self).fresh_tricks() - 1
      and @ticks_to_sour() <= (old self).ticks_to_sour() + most_ticks_bought
  }

  repeats = @tricks.count(earlier => earlier == trick)
  change = if repeats == 0 { @worth(trick) } else { -cost_per_repeat * repeats }

  // However close the shave, a repeat costs at least a point.
  ceiling = if repeats == 0 { max_delight } else { max(@delight - 1, 0) }
  bonus = if is_close_shave { close_shave_bonus } else { 0 }
  @delight = min(max(@delight + change, 0) + bonus, ceiling)
  proof one_more_seen(@tricks, trick)
  @tricks.push(trick)
}

// One tick passes.
pub fn Mood.wait(edit self) {
  // Stalling never pays, and costs nothing while there's patience left.
  claim @delight <= old @delight
  claim if old @patience > 0 { @delight == old @delight }
  claim @patience == old @patience - 1 and @tricks == old @tricks
  claim @favorite == old @favorite and @watched == old @watched
  claim @ticks_to_sour() <= max((old self).ticks_to_sour() - 1, 0)

  @patience -= 1
  if @is_annoyed() and @patience % ticks_per_point == 0 { @delight = max(@delight - 1, 0) }
}

// The tip, in lira, if the scoop changed hands now. A snatched one earns half.
pub fn Mood.tip(self, purse: Purse, is_snatched: Bool) -> Purse {
  claim result <= purse
  claim if @delight == max_delight and not is_snatched { result == purse }
  claim if @delight == 0 { result == 0 }

  // Each point of delight is one percent of the purse, or half of that, rounded down.
  claim result == purse * @delight / if is_snatched { 200 } else { 100 }

  earned = purse * @delight / max_delight
  if is_snatched { earned / 2 } else { earned }
}

// A happier customer never tips less, and being robbed never beats handing it over.
pub proof fn delight_pays(sadder: Mood, happier: Mood, purse: Purse, is_snatched: Bool) {
  require sadder.delight <= happier.delight

  claim sadder.tip(purse, is_snatched) <= happier.tip(purse, is_snatched)
  claim happier.tip(purse, true) <= happier.tip(purse, false)
}
