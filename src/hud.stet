// The words and meters around the picture, on a frame of 80 by 24.
import extra/tui { Frame, Style }
import ./app
import ./captions
import ./customers { Customer }
import ./day { Day }
import ./demeanor { is_restless }
import ./mood { Mood, max_delight }
import ./picture { Ink, ink_on }
import ./scene
import ./tricks { Trick }
import ./visit { Visit }

pub const columns = 80
pub const rows = 24

const stage_row = 2
const tricks_row = 20
const advice_row = 22
const keys_row = 23
const banner_column = 34
const trick_columns = [0, 15, 27, 42, 56, 68]

pub const paper: Ink = 233
pub const plain = ink_on(252, paper)
pub const faint = ink_on(244, paper)
pub const gold = Style { ..ink_on(220, paper), bold: true }
pub const pink = ink_on(211, paper)
const sign = ink_on(223, 88)
const thrill = Style { ..ink_on(16, 123), bold: true }
const green = ink_on(114, paper)
const red = Style { ..ink_on(203, paper), bold: true }

const keys = [
  ("←↑↓→", "swing"),
  ("F", "flip"),
  ("Space", "twist"),
  ("C", "cone"),
  ("N", "napkin"),
  ("Enter", "serve"),
  ("P", "pause"),
  ("Q", "quit"),
]

pub fn draw(edit frame: Frame, day: Day, has_captions: Bool) {
  for row in 0..rows { frame.put(0, row, " ".repeat(columns), plain) }
  scene.paint(day).show(edit frame, stage_row)
  draw_cone_counts(edit frame, day)
  draw_heading(edit frame, day)
  draw_meters(edit frame, day.visit)
  draw_checklist(edit frame, day.visit.mood)
  if has_captions and day.phase is not :closed(_) {
    if day.phase is :greeting(_) { draw_line(edit frame, day) } else { draw_next(edit frame, day) }
    draw_captions(edit frame, day)
  }

  frame.put(0, keys_row, "", plain)
  for (key, action) in keys {
    frame.append(key, gold)
    frame.append(" {action}  ", faint)
  }
}

pub fn put_right(edit frame: Frame, end: Int, row: Int, text: Str, style: Style) {
  frame.put(end - text.char_count(), row, text, style)
}

fn draw_heading(edit frame: Frame, day: Day) {
  customer = day.visit.customer
  frame.put(0, 0, "{day.line.turn + 1}/{Customer.all.size} ", faint)
  frame.append(customer.title, Style { ..plain, bold: true })
  frame.append("  reacts in {(app.tick * customer.delay).ms()} ms", faint)
  put_right(edit frame, columns, 0, "Tip jar ₺{day.tips()}", gold)
}

fn append_meter(edit frame: Frame, value: Int, full: Int, style: Style) {
  width = 20
  filled = (value * width).ceil_div(full)
  frame.append("█".repeat(filled), style)
  frame.append("░".repeat(width - filled), ink_on(238, paper))
}

fn draw_meters(edit frame: Frame, visit: Visit) {
  mood = visit.mood
  frame.put(0, 1, "Delight ", plain)
  append_meter(edit frame, mood.delight, max_delight, if mood.is_annoyed() { red } else { pink })
  frame.put(32, 1, "Patience ", plain)
  if mood.is_annoyed() {
    frame.append("ANNOYED!", red)
  } else {
    style = if is_restless(mood) { red } else { green }
    append_meter(edit frame, mood.patience, visit.customer.patience, style)
  }

  if visit.ending is none {
    put_right(edit frame, columns, 1, "Tip now ₺{mood.tip(visit.customer.purse, false)}", plain)
  }
}

// These are written on the front of the counter.
fn draw_cone_counts(edit frame: Frame, day: Day) {
  cones = day.visit.cones
  is_short = cones.in_stack < day.line.waiting()
  frame.put(2, stage_row + 13, "      DONDURMA", Style { ..ink_on(220, 88), bold: true })
  frame.put(2, stage_row + 14, "stack {cones.in_stack}", Style { ..sign, reverse: is_short })
  frame.put(13, stage_row + 14, "paddle {cones.on_paddle}", sign)
  frame.put(2, stage_row + 15, "hands {cones.in_hand.cone_count() + cones.served}", sign)
  frame.put(13, stage_row + 15, "ground {cones.on_ground.size}", sign)
}

// A board that's clear of the seller, the paddle and the customer's greeting.
fn draw_line(edit frame: Frame, day: Day) {
  left = 13
  guests = day.line.guests[day.line.turn..]
  for i, guest in guests {
    (row, style) = (stage_row + i, Style { ..plain, bold: i == 0 })
    frame.put(left, row, " {day.line.turn + i + 1} {guest.customer.title}".pad_end(42), style)
    put_right(edit frame, left + 26, row, "₺{guest.customer.purse}", gold)
    frame.put(left + 27, row, "♥{guest.favorite.title}", pink)
  }

  if day.can_swap() {
    frame.put(left, stage_row + guests.size, " Tab", gold)
    frame.append(" swaps the first two ", plain)
  }
}

// A sign on the awning, cut to fit the corner that no paddle, hand, caption or cone gets to.
fn draw_next(edit frame: Frame, day: Day) {
  guest = day.line.next() else return
  frame.put(0, stage_row, guest.customer.title.pad_end(18), Style { ..sign, bold: true })
  frame.put(0, stage_row + 1, "♥{guest.favorite.title}".pad_end(14), sign)
  frame.put(0, stage_row + 2, "₺{guest.customer.purse}".pad_end(6) + "up next", sign)
}

fn draw_captions(edit frame: Frame, day: Day) {
  visit = day.visit
  frame.put(0, advice_row, captions.advice(day), ink_on(117, paper))
  if captions.banner(visit) is some(banner) {
    style = Style { ..ink_on(16, if banner.is_good { 220 } else { 203 }), bold: true }
    frame.put(banner_column, stage_row, " {banner.text} ", style)

    // The longest banners leave no room after them, so this goes between them and the sign.
    if banner.is_close_shave {
      put_right(edit frame, banner_column, stage_row, " Close shave! ", thrill)
    }
  }

  if captions.remark(day) is some(remark) {
    put_right(edit frame, columns - 1, stage_row + 2, " {remark} ", ink_on(16, 231))
  }

  if captions.cue(visit) is some(cue) {
    hand = visit.reach.hand.at
    style = if cue is :ready { ink_on(250, 237) } else { Style { ..ink_on(16, 226), bold: true } }
    frame.put(hand.x + 4, stage_row + hand.y / 2 - 2, " {cue.text} ", style)
  }
}

// A trick that has been done to this customer is ticked off.
pub fn marked(trick: Trick, mood: Mood) -> (Text, Style) {
  if mood.tricks.has(trick) { return ("✓{trick.title}", ink_on(65, paper)) }
  if trick == mood.favorite { return ("♥{trick.title}", pink) }
  if mood.watched.has(trick) { ("~{trick.title}", faint) } else { ("·{trick.title}", plain) }
}

fn draw_checklist(edit frame: Frame, mood: Mood) {
  for i, trick in Trick.all {
    (text, style) = marked(trick, mood)
    frame.put(trick_columns[i % 6], tricks_row + i / 6, text, style)
  }
}
