// The cards that are laid over the stage: the title, the list of tricks and the day's takings.
import extra/tui { Frame, Style }
import ./app
import ./day { Day }
import ./hud { faint, gold, marked, pink, plain, put_right }
import ./mood { Mood, close_shave_bonus }
import ./tricks { Trick }
import ./visit { Ending, close_shave_ticks }

const introduction = [
  "Each customer reaches for where the",
  "cone was a moment ago.",
  "",
  "Hold still to draw a lunge, then dodge.",
  "Or get caught on purpose, and twist to",
  "leave them an empty cone or a napkin.",
  "",
  "Fresh tricks delight. Repeats bore.",
  "Serve before their patience runs out!",
  "",
  "The next in line watches, warms up and",
  "loses patience. Tricks they've seen (~)",
  "are worth half. Before a turn, Tab lets",
  "them go first.",
]

fn draw_card(edit frame: Frame, left: Int, top: Int, size: (Size, Size), title: Str, prompt: Str?) {
  (width, height) = size
  frame.put(left, top, "╭{"─".repeat(width - 2)}╮", faint)
  for row in 1..height - 1 {
    frame.put(left, top + row, "│{" ".repeat(width - 2)}│", faint)
  }

  frame.put(left, top + height - 1, "╰{"─".repeat(width - 2)}╯", faint)
  frame.put(left + 2, top, " {title} ", gold)
  if prompt is some(text) {
    put_right(edit frame, left + width - 2, top + height - 1, " {text} ", pink)
  }
}

pub fn draw_title(edit frame: Frame) {
  draw_card(edit frame, 34, 2, (45, 18), "ALMOST YOUR ICE CREAM", "Enter opens the stall")
  for row, line in introduction { frame.put(37, 4 + row, line, plain) }
}

pub fn draw_pause(edit frame: Frame, mood: Mood) {
  draw_card(edit frame, 5, 2, (70, 18), "PAUSED", "P or Enter carries on")
  for row, trick in Trick.all {
    (text, style) = marked(trick, mood)
    frame.put(8, 3 + row, text, style)
    put_right(edit frame, 26, 3 + row, "+{mood.worth(trick)}", gold)
    frame.put(28, 3 + row, trick.recipe, plain)
  }

  frame.put(8, 16, "Points are for this customer, when fresh. ✓ would be a repeat.", faint)
  frame.put(8, 17, "♥ is their favorite: doubled. ~ was seen from the line: halved.", faint)
  window = (app.tick * close_shave_ticks).ms()
  frame.put(
    8,
    18,
    "A close shave, a dodge in the last {window} ms, adds up to {close_shave_bonus} more.",
    faint,
  )
}

table outcome(ending: Ending) -> Str {
  :served       => "served"
  :snatched     => "snatched it"
  :stormed_off  => "stormed off"
  :out_of_cones => "got no cone"
}

table rank(tips: Int) -> Str {
  0..=59    => "You could be replaced by a freezer."
  60..=159  => "A promising apprentice."
  160..=259 => "People stop to watch."
  260..=349 => "The talk of the bazaar."
  else      => "A legend of Kahramanmaraş!"
}

pub fn draw_takings(edit frame: Frame, day: Day, best: Int?) {
  prompt: Str? = if day.is_over() { "Enter for another day" } else { none }
  draw_card(edit frame, 25, 4, (54, 14), "CLOSING TIME", prompt)
  for row, guest in day.line.guests {
    frame.put(28, 6 + row, guest.customer.title, plain)
    if day.receipts.get(row) is some(receipt) {
      frame.put(48, 6 + row, outcome(receipt.ending), faint)
      put_right(
        edit frame,
        70,
        6 + row,
        receipt.different_tricks.with_noun("trick", "tricks"),
        faint,
      )
      put_right(edit frame, 76, 6 + row, "₺{receipt.tip}", plain)
    } else {
      frame.put(48, 6 + row, "no cones were left", faint)
    }
  }

  frame.put(28, 13, "Tips", Style { ..plain, bold: true })
  if best is some(tips) { frame.put(48, 13, "best before: ₺{tips}", faint) }
  put_right(edit frame, 76, 13, "₺{day.tips()}", gold)
  frame.put(28, 15, rank(day.tips()), pink)
}
