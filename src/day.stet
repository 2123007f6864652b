// A day at the stall: one customer after another, out of one stack of cones.
import random
import ./cones { Cones }
import ./customers { Customer, Purse }
import ./line { Guest, Line, Show, has_advanced, has_swapped }
import ./tricks { Trick }
import ./visit { Ending, Move, Visit, longest_visit }

pub const arrival_ticks = 20
pub const farewell_ticks = 75
const takings_ticks = 50

// The numbers are the ticks that have passed in that phase.
pub type Phase =
  | greeting(Size)  // waits for the player to begin
  | teasing
  | farewell(Size)
  | closed(Size)  // shows the takings

pub data Receipt { customer: Customer, ending: Ending, different_tricks: Size, tip: Purse }

pub type Day {
  pub readonly line: Line,
  pub readonly visit: Visit,
  pub readonly phase: Phase = :greeting(0),
  // One for each customer who has finished, in the order of their turns.
  pub readonly receipts: List<Receipt> = [],
}
  claim @visit.is_sound() and @visit.ticks_left() <= longest_visit
  claim has_small_counters(@visit, @phase)
  claim (@visit.ending is none) == (@phase is :greeting(_) | :teasing)
  claim @visit.customer == @line.at_stall().customer

  // A turn starts as the line left its customer, and the teasing only uses up their patience.
  claim if @phase is :greeting(_) {
    @visit.cones.in_hand is :nothing and @visit == visit_for(@line.at_stall(), @visit.cones)
  }

  claim @visit.mood.patience <= @line.at_stall().mood().patience

  // Nobody tips twice, or without their ice cream.
  claim @receipts.size == @line.turn + if @phase is :greeting(_) | :teasing { 0 } else { 1 }
  claim every i, receipt in @receipts { receipt.customer == @line.guests[i].customer }
  claim every i in 0..@receipts.size {
    every j in 0..i { @receipts[i].customer != @receipts[j].customer }
  }

  claim every receipt in @receipts { receipt.tip == 0 or receipt.ending is :served | :snatched }

  // The receipt of a visit that has ended is true to it, and no receipt is ever rewritten.
  claim if @visit.ending is some(ending) {
    @receipts.last() is some(receipt) and receipt.ending == ending and receipt.tip == @visit.tip()
  }

  claim every method { (old @receipts).is_prefix_of(@receipts) }

  // The same twenty cones last all day.
  claim every method { @visit.cones.follows((old @visit).cones) }

  // Nobody is called up without a cone, or turned away while there's one left.
  claim if @phase is :greeting(_) { @visit.cones.on_paddle > 0 }
  claim if @phase is :closed(_) {
    @receipts.size == Customer.all.size or @visit.cones.in_stack == 0
  }

pub fn Day.new(seed: Int, is_shuffled: Bool = false) -> Day {
  claim result.line.turn == 0 and result.phase is :greeting(_) and result.receipts.is_empty()
  claim if not is_shuffled {
    result.line.guests.map(guest => guest.customer) == Customer.all
  }

  // A new day forgets all that anyone watched.
  claim every guest in result.line.guests { guest.watched.is_empty() }

  var rng = random.new(seed), order = copy Customer.all
  if is_shuffled { rng.shuffle(edit order) }
  line = Line.new(order, edit rng)
  Day { line, visit: welcome(line, Cones.new()) }
}

// The scoop starts in two cones, unless that would leave someone in line without one.
fn welcome(line: Line, take cones: Cones) -> Visit {
  proved require cones.in_hand is :nothing

  claim result.is_sound() and result.ticks_left() <= longest_visit
  claim result.customer == line.at_stall().customer
  claim result.cones.served == (old cones).served
    and result.cones.on_ground == (old cones).on_ground

  claim if (old cones).on_paddle == 0 and (old cones).in_stack > 0 {
    can_spare_one = (old cones).in_stack - 2 >= 5 - line.turn
    result.cones.on_paddle == if can_spare_one { 2 } else { 1 }
  }

  if cones.can_nest() { cones.nest() }
  if cones.can_nest() and cones.in_stack > line.waiting() { cones.nest() }
  visit_for(line.at_stall(), cones)
}

fn visit_for(guest: Guest, take cones: Cones) -> Visit {
  proved require cones.in_hand is :nothing

  Visit.new(guest.customer, guest.mood(), guest.rhythm, cones)
}

pub fn Day.tips(self) -> Int { @receipts.sum(receipt => receipt.tip) }

// The takings have been up for long enough that another day may begin.
pub fn Day.is_over(self) -> Bool { @phase is :closed(ticks) and ticks >= takings_ticks }

pub fn Day.can_swap(self) -> Bool { @phase is :greeting(_) and @line.can_swap() }

// The customer at the stall changes places with the next in line, if they may.
pub fn Day.swap(edit self) {
  claim if old @phase is :greeting(_) and (old @line).turn < 5 and not (old @line).is_insisting() {
    has_swapped(old @line, @line) and @visit.mood == @line.at_stall().mood()
  } else {
    self == old self
  }

  claim @phase == old @phase and @receipts == old @receipts and @visit.cones == (old @visit).cones

  if not @can_swap() { return }
  @line.swap()
  @visit = visit_for(@line.at_stall(), @visit.cones)
}

pub fn Day.begin_teasing(edit self) {
  if @phase is :greeting(_) { @phase = :teasing }
}

pub fn Day.play(edit self, move: Move) {
  if @phase is :teasing { @visit.play(move) }
}

pub fn Day.tick(edit self) {
  // A visit gets one tick while it lasts, and none before it begins, so its claims are the day's
  // too.
  claim if old @phase is :teasing { @visit == visit_after_tick(old self) }
  claim if old @phase is :greeting(_) { @visit == old @visit and @phase is :greeting(_) }

  // The line only changes as the next customer is called, and by the turn that they've watched.
  // Each tick of teasing costs one of patience, and no other does, so that counts them.
  claim if old @phase is :farewell(_) and @phase is :greeting(_) {
    mood = (old @visit).mood
    has_advanced(old @line, @line)
      and @line.at_stall().watched.last() is some(show)
      and show.tricks == mood.tricks
      and show.ticks == (old @line).at_stall().mood().patience - mood.patience
      and show.ending == (old @visit).ending
      and show.delight == mood.delight
  } else {
    @line == old @line and (old @phase is :teasing or @visit.mood == (old @visit).mood)
  }

  // Each customer starts in the mood that the line left them in, with every trick fresh.
  claim if @visit.customer != (old @visit).customer {
    @phase is :greeting(_)
      and @visit.mood.tricks.is_empty()
      and @visit.mood == @line.at_stall().mood()
  }

  // A visit and its farewell only ever get nearer their end.
  claim if old @phase is :teasing | :farewell(_) and @phase is :teasing | :farewell(_) {
    ticks_left(@visit, @phase) < ticks_left(old @visit, old @phase)
  }

  // The takings' two seconds start from nothing, however the stall closes, and pass a tick at a
  // time.
  claim if old @phase is :closed(before) {
    @phase is :closed(ticks) and ticks == min(before + 1, 50)
  } else if @phase is :closed(ticks) {
    ticks == 0
  }

  match @phase {
    :greeting(ticks) => @phase = :greeting(min(ticks + 1, arrival_ticks))
    :teasing => {
      @visit.tick()
      if @visit.ending is some(ending) {
        @receipts.push(receipt_for(@visit, ending))
        @phase = :farewell(0)
      }
    }
    :farewell(ticks) if ticks < farewell_ticks => {
      @visit.tick()
      @phase = :farewell(ticks + 1)
    }
    :farewell(_) => @call_next()
    :closed(ticks) => @phase = :closed(min(ticks + 1, takings_ticks))
  }
}

// Only for the claim on `tick`, which can't call a method that edits.
fn visit_after_tick(day: Day) -> Visit {
  var visit = day.visit
  visit.tick()
  visit
}

fn receipt_for(visit: Visit, ending: Ending) -> Receipt {
  different_tricks = Trick.all.count(trick => visit.mood.tricks.has(trick))
  Receipt { customer: visit.customer, ending, different_tricks, tip: visit.tip() }
}

fn show_for(guest: Guest, visit: Visit) -> Show {
  Show {
    tricks: visit.mood.tricks,
    ticks: guest.mood().patience - visit.mood.patience,
    ending: visit.ending else panic("a show is only taken in once it has ended"),
    delight: visit.mood.delight,
  }
}

fn Day.call_next(edit self) {
  require @phase is :farewell(_)

  if @line.waiting() > 0 and @visit.cones.in_stack > 0 {
    @line.advance(show_for(@line.at_stall(), @visit))
    @visit = welcome(@line, @visit.cones)
    @phase = :greeting(0)
  } else {
    @phase = :closed(0)
  }
}

// **The game never gets stuck.** From any point after the teasing has begun, make any moves before
// each tick. After two minutes, the next customer is there or the stall has closed.
pub fn customer_leaves(start: Day, moves_by_tick: [List<Move>]) -> Bool {
  require start.phase is not :greeting(_) and moves_by_tick.size == 3000

  claim result

  var day = start
  for done, moves in moves_by_tick {
    invariant has_moved_on(start, day)
      or (is_same_visit(start, day) and ticks_left(day.visit, day.phase) <= 3000 - done)

    spec before = day
    for move in moves {
      invariant ticks_left(day.visit, day.phase) == ticks_left(before.visit, before.phase)

      day.play(move)
    }

    day.tick()
  }

  has_moved_on(start, day)
}

fn has_moved_on(start: Day, day: Day) -> Bool {
  day.phase is :closed(_) or day.line.turn == start.line.turn + 1 and day.phase is :greeting(_)
}

spec fn is_same_visit(start: Day, day: Day) -> Bool {
  day.line.turn == start.line.turn and day.phase is :teasing | :farewell(_)
}

// At most this many ticks are left of the visit and its farewell.
spec fn ticks_left(visit: Visit, phase: Phase) -> Int {
  match phase {
    :greeting(_) | :teasing => visit.ticks_left() + farewell_ticks + 1
    :farewell(ticks) => max(farewell_ticks - ticks, 0) + 1
    :closed(_) => 0
  }
}

// Since a visit ends in time, nothing that counts its ticks can overflow.
spec fn has_small_counters(visit: Visit, phase: Phase) -> Bool {
  visit.ticks_left() - longest_visit <= visit.mood.patience <= visit.customer.patience
    and if visit.reaction is some(last) { 0 <= last.age <= 3000 - ticks_left(visit, phase) }
}
