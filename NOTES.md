# Notes

## Rules that must always hold
1. **Customers don't cheat.** A hand reaches using only what its owner saw at least one reaction
   delay ago. A hand that has closed stays where it is for at least that delay, whatever it feels,
   while the face and the delight meter respond to a trick at once.
2. **A trick is something that happened to the hand.** It's recognized from what the hand caught or
   missed, and no key scores by itself.
3. **No cone appears or vanishes.** Every cone is on the paddle, in a hand, in the stack or on the
   ground. A served cone counts as in a hand for the rest of the day, and a dropped one as on the
   ground from the moment that it starts to fall.
4. **Fresh tricks build delight, and repeats wear it down.** A close shave never lets a repeat raise
   delight. The customer ends at least a point down, or at 0.
5. **The tip is earned by timing.** It follows the delight at the moment that the scoop changes
   hands, stalling never raises it, and nobody tips twice or without their ice cream.
6. **The game never gets stuck.** Every customer leaves in the end, whatever I press.
7. **Serving isn't a trick.** No trick scores while my offer stands, and every other miss, twisted
   catch and take-back scores.
8. **The takings stay up.** They're on the screen for two seconds before any key can start another
   day.
9. **Every cone on the ground is inside the picture,** all of it, as it falls and where it lies.
10. **A customer is changed only by the turns that they watched as next in line.** A trick that
    scored in one is worth half to them. Their delight starts at 10, plus a fifth, rounded down, of
    the final delight of each customer whom they watched being served. Their patience starts a tick
    shorter for every ten ticks of teasing, added up and then rounded down, and 75 shorter at most.
11. **Everyone gets exactly one turn a day,** unless the cones run out, and nobody is sent back for
    two turns.
12. **Pressing Tab twice leaves the game as it was.**
13. **A close shave comes only from a miss that scores, and pays once.** It's one where the hand
    would have caught the cone, had that stayed where it was two ticks before the hand closed. It
    leaves 6 more points of delight than the same dodge otherwise would, never doubled or halved, as
    far as the limit of 100 and rule 4 allow.
14. **A trick that isn't a close shave gets none of those points.**
15. **An empty cone is picked up just when I bring the scoop to its mouth with room for it,**
    however the paddle is flipped. The scoop has to come within two pixels, after a move since the
    twist.
16. **A key that can do nothing never withdraws my offer.**
17. **During a turn, the advice never names a trick that's ruled out,** even the favorite. Those are
    a Take-back while the paddle is full, an Empty cone while the paddle and the stack have fewer
    than two cones between them, and a Sky high, Limbo or Nose tickler while the paddle has no
    station left in that direction, from the one that it's headed for.

## Other rules
- A customer only lunges at a cone that they've seen hold still. They don't reach for a bare scoop,
  or for the stations nearest the stall.
- While a hand has hold of the cones, only Space and Enter work. After one reaction delay, the
  customer pulls the ice cream free. If both keys come in the same tick, the twist wins.
- A miss scores even if the paddle only moved to fetch something, or for an offer that has since
  been withdrawn. What matters is whether an offer stands at the moment of the miss or the pick-up.
- During an offer, a hand that closes on air just misses, and an empty cone that the scoop meets in
  their hand is just picked up. Neither gets a banner or a remark, moves their delight, is ticked
  off, counts on the receipt, makes a later trick a repeat, teaches the next in line anything, or
  keeps anyone from storming off.
- The keys that can do nothing include C with a full paddle, and a swing with no station left in its
  direction. A flip always does something, and so does starting a twist, even with no cone to spare.
- A twist may come up to 200 ms before the catch. If no hand takes hold, the napkin or a spare cone
  falls off. The last cone only comes off in a hand.
- Space does nothing while an earlier twist is still under way.
- A twist that works withdraws any offer, scores, and draws the paddle back one station along the
  row nearest to where it was caught, wherever it was headed. Halfway between two rows, that's the
  middle one. A fetch that was under way is finished first.
- Picking the cone up again needs a swing, a flip or an offer after the twist, and even a swing at
  the edge counts. The customer drops the empty cone or the napkin about a second and a half after
  catching it.
- If a miss fits several tricks, the order is False promise, Ding dong, Somersault, and then the
  direction in which the cone went farthest. It's a Somersault if the cone has turned at all from
  how the customer saw it, and a False promise only if they saw it held out, upright and at rest.
- Any miss that scores can be a close shave: a repeat, a fetch, or a cone that was only passing
  through the spot where the hand closed. The screen says so even if it gained no points, and stops
  when another trick or the visit's ending replaces the banner.
- A cone that's twisted off while it's above the scoop, even at a slant, is always a Dunce cap.
  The hand holds a cone straight, with its mouth down after a Dunce cap, and otherwise up.
- Dropped cones fall at different slants, and may overlap. One that reaches a side of the picture
  drops straight down from there.
- A trick is fresh again for each new customer. All six favorites are drawn at random as a day
  begins.
- The first day's order is Granny, Todd, Elif, Kemal, Madame and Volkan. Any order can come up on a
  later day.
- Watching a snatch, or any other ending but serving, warms nobody up. Greetings, farewells, pauses
  and a window that's too small cost the line no patience.
- The patience meter is measured against a customer's full patience, so it can start short.
- The screen mentions Tab only when it works, except that the title card explains it.
- A customer who insists on their turn says why in place of their greeting, whether or not Tab is
  pressed.
- A watched trick's banner says that they'd seen it from the line, unless it's a repeat. The pause
  card's worths already count the favorite's doubling and a watched trick's halving.
- "ready" and NOW! show during an offer just as they do otherwise, and TWIST! doesn't. While False
  promise is fresh, the advice during an offer gives both choices, ahead of any Take-back: hold
  still to serve, or dodge for the trick. A bare scoop has neither choice, so it gets the usual
  advice.
- The advice suggests the favorite, then unwatched tricks, and then watched ones. While a hand holds
  an empty cone, a fresh Take-back comes before them all, watched or not. It passes over any that
  rule 17 rules out, and advises serving if that leaves none. The greeting always names the
  favorite.
- The next in line laughs at a fresh trick, and is bored by a repeat. They never hide the paddle,
  the customer, a caption or a dropped cone.
- "3/6" means the third turn. The takings list customers in the order of their turns, and then any
  left in line without a cone.
- An annoyed customer storms off, with no tip, when their delight is gone and three seconds have
  passed. The cones on the paddle go back in the stack.
- A scoop starts in two cones, or in one if those left in line need the rest. The customer gets all
  the cones that are under it. Napkins never run out.
- If no cone is left for a customer, the stall closes early.
- For the first two seconds of the takings, even after an early closing, Enter doesn't start another
  day and isn't remembered, and its prompt is hidden. Time that's paused, or spent in a window
  that's too small, doesn't count. P and Q work throughout, and Enter still ends a pause.
- The game waits between customers, and while the window is too small, when only Q works.
- Q quits at once, without asking.
- Nothing is saved. The best day's tips are remembered until the program ends.
