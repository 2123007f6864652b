# Notes

## Open questions
- The spec says what a customer may reach by, but nothing about touch. Here a hand that has closed
  stays where it is for at least the reaction delay, whatever it feels. The face and the delight
  meter respond to a trick at once.
- The spec has no place for a cone that was served. It counts as "in a hand" for the rest of the
  day. A cone that's dropped counts as on the ground from the moment that it starts to fall.
- Should serving count as a dodge? Enter carries the scoop to the front, so if it's pressed just
  before a hand closes, the hand misses and a trick scores. If that's a repeat, it lowers the tip.
  The other way is for a miss to score nothing while an offer stands.
- Should the takings stay up for a moment? Enter starts another day at once, so someone who's still
  tapping it as the last customer leaves never sees them.
- May a dropped cone leave the picture? One that falls from the top front station, upside down, can
  drift past the right edge. It's still counted as on the ground.

## Rules that must always hold
1. **Customers don't cheat.** A hand reaches using only what its owner saw at least one reaction
   delay ago.
2. **A trick is something that happened to the hand.** It's recognized from what the hand caught or
   missed, and no key scores by itself.
3. **No cone appears or vanishes.** Every cone is on the paddle, in a hand, in the stack or on the
   ground.
4. **Fresh tricks build delight, and repeats wear it down.**
5. **The tip is earned by timing.** It follows the delight at the moment that the scoop changes
   hands, stalling never raises it, and nobody tips twice or without their ice cream.
6. **The game never gets stuck.** Every customer leaves in the end, whatever I press.

## Other rules
- A customer only lunges at a cone that they've seen hold still. They don't reach for a bare scoop,
  or for the stations nearest the stall.
- While a hand has hold of the cones, only Space and Enter work. After one reaction delay, the
  customer pulls the ice cream free. If both keys come in the same tick, the twist wins.
- Any miss scores, even if the paddle only moved to fetch something or to make an offer.
- A key that can do nothing, such as C with a full paddle, leaves an offer standing.
- A twist may come up to 200 ms before the catch. If no hand takes hold, the napkin or a spare cone
  falls off. The last cone only comes off in a hand.
- A twist that works draws the paddle back one station from where it was caught. A Take-back needs a
  swing, a flip or an offer after that. The customer drops the empty cone or the napkin about a
  second and a half after catching it.
- If a miss fits several tricks, the order is False promise, Ding dong, Somersault, and then the
  direction in which the cone went farthest. It's a Somersault if the cone has turned at all from
  how the customer saw it, and a False promise only if they saw it held out, upright and at rest.
- A cone that's twisted off while it's above the scoop, even at a slant, is always a Dunce cap.
- A trick is fresh again for each new customer. Their favorite is chosen at random.
- An annoyed customer storms off, with no tip, when their delight is gone and three seconds have
  passed. The cones on the paddle go back in the stack.
- A scoop starts in two cones, or in one if later customers need the rest. The customer gets all the
  cones that are under it. Napkins never run out.
- If no cone is left for a customer, the stall closes early.
- The game waits between customers, and while the window is too small, when only Q works.
- Nothing is saved. The best day's tips are remembered until the program ends.
