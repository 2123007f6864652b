// How a customer comes across. Their face, their words and the meters all go by this, so they
// agree.
import ./mood { Mood }
import ./visit { Reaction, Visit }

// How long a trick stays on the customer's face, and on the screen.
const reaction_ticks = 36

// With fewer ticks of patience left than this, it starts to show.
const restless_ticks = 100

// The reaction to the latest trick, for as long as that's still showing.
pub fn showing_reaction(visit: Visit) -> Reaction? {
  if visit.reaction is some(last) and last.age < reaction_ticks { last } else { none }
}

pub fn is_restless(mood: Mood) -> Bool { mood.patience < restless_ticks }

// What a customer makes of their turn, once they have the scoop.
pub type Verdict = fed_up | let_down | happy | thrilled

pub fn verdict(mood: Mood) -> Verdict {
  if mood.is_annoyed() { return :fed_up }
  match mood.delight {
    0..=39 => :let_down
    40..=69 => :happy
    else => :thrilled
  }
}
