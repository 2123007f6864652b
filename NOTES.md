# Notes

## Rules that must always hold
1. **Customers don't cheat.** A hand reaches using only what its owner saw at least one reaction
   delay ago. A hand that has closed stays where it is for at least that delay, whatever it feels,
   while the face and the delight meter respond to a trick at once.
2. **A trick is something that happened to the hand.** It's recognized from what the hand caught or
   missed, and no key scores by itself.
3. **Serving isn't a trick.** No trick scores while my offer stands, and every other miss, twisted
   catch and take-back scores. What matters is whether it stands at the moment of the miss or the
   pick-up, and not why the paddle moved. One that doesn't score gets no banner or remark, and
   counts for nothing with the customer, the next in line or the receipt. It doesn't keep anyone
   from storming off.
4. **A key that can do nothing never withdraws my offer.** Such keys include C with a full paddle,
   and a swing with no station left in its direction. A flip always does something, and so does
   starting a twist, even with no cone to spare.
5. **An empty cone is picked up just when I bring the scoop to its mouth with room for it,** however
   the paddle is flipped. The mouth is above the hand, or below it after a Dunce cap. The scoop has
   to come within two pixels, after a swing, a flip or an offer since the twist. Even a swing at the
   edge counts.
6. **Fresh tricks build delight, and repeats wear it down.** Even after a close shave, a repeat
   leaves the customer at least a point down, or at 0.
7. **A close shave comes only from a miss that scores, and pays once.** It's any such miss where the
   hand would have caught the cone, had that stayed where it was two ticks before the hand closed.
   That includes a repeat, a fetch, and a cone that was only passing through. It leaves 6 more
   points of delight than the same dodge otherwise would, never doubled or halved, as far as the
   limit of 100 and rule 6 allow. No other trick gets any of those points.
8. **The tip is earned by timing.** It follows the delight at the moment that the scoop changes
   hands, stalling never raises it, and nobody tips twice or without their ice cream.
9. **No cone appears or vanishes.** Every cone is on the paddle, in a hand, in the stack or on the
   ground. A served cone counts as in a hand for the rest of the day, and a dropped one as on the
   ground from the moment that it starts to fall.
10. **Every cone on the ground is inside the picture,** all of it, as it falls and where it lies.
    Cones fall at different slants and may overlap, and one that reaches a side drops straight down.
11. **A customer is changed only by the turns that they watched as next in line.** A trick that
    scored in one is worth half to them. Their delight starts at 10, plus a fifth, rounded down, of
    the final delight of each customer whom they watched being served. A snatch isn't serving. Their
    patience starts a tick shorter for every ten ticks of teasing, added up and then rounded down,
    and 75 shorter at most. Greetings, farewells, pauses and a window that's too small cost none.
12. **Everyone gets exactly one turn a day,** unless the cones run out, and nobody is sent back for
    two turns.
13. **Pressing Tab twice leaves the game as it was.** It does nothing at all except before a turn,
    for a customer who isn't last and doesn't insist.
14. **The game never gets stuck.** Every customer leaves in the end, whatever I press.
15. **The takings stay up.** They're on the screen for two seconds before any key can start another
    day, even after an early closing. Until then their prompt is hidden, and an Enter isn't
    remembered. Time that's paused, or spent in a window that's too small, doesn't count.
16. **During a turn, the advice never names a trick that's ruled out,** even the favorite. Those are
    a Take-back while the paddle is full, an Empty cone while the paddle and the stack have fewer
    than two cones between them, and a Sky high, Limbo or Nose tickler while the paddle has no
    station left in that direction, from the one that it's headed for.

## Other rules

### Reaching and dodging
- A customer only lunges at a cone that they've seen hold still. They don't reach for a bare scoop,
  or for the stations nearest the stall.
- If a miss fits several tricks, the order is False promise, Ding dong, Somersault, and then the
  direction in which the cone went farthest. It's a Somersault if the cone has turned at all from
  how the customer saw it, and a False promise only if they saw it held out, upright and at rest.

### Catches and twists
- While a hand has hold of the cones, the only moves that work are Space and Enter. After one
  reaction delay, the customer pulls the ice cream free. If both keys come in the same tick, the
  twist wins.
- A twist may come up to 200 ms before the catch, and Space does nothing while one is under way. If
  no hand takes hold, the napkin or a spare cone falls off. The last cone only comes off in a hand.
- A twist that works withdraws any offer, and draws the paddle back one station along the row
  nearest to where it was caught, wherever it was headed. Halfway between two rows, that's the
  middle one. A fetch that was under way is finished first.
- A cone that's twisted off while it's above the scoop, even at a slant, is always a Dunce cap.
- The customer drops the empty cone or the napkin about a second and a half after catching it.

### The day
- The first day's order is Granny, Todd, Elif, Kemal, Madame and Volkan.
- All six favorites are drawn as a day begins, and last all day. Every trick is fresh again for each
  customer, and a new day forgets all that anyone watched.
- A scoop starts in two cones, or in one if those left in line need the rest. The customer gets all
  the cones that are under it. Napkins never run out.
- When a customer storms off, the cones on the paddle go back in the stack.
- If no cone is left for a customer, the stall closes early.
- The game waits between customers, and while the window is too small, when only Q works.
- Nothing is saved. The best day's tips are remembered until the program ends.

### The screen
- The advice suggests the favorite, then unwatched tricks, and then watched ones. While a hand holds
  an empty cone, a fresh Take-back comes before them all, watched or not. If rule 16 leaves none, it
  advises serving. Before a turn, it always names the favorite.
- An offer gets "ready" and NOW!, but never TWIST!. While False promise is fresh and the scoop has a
  cone, the advice during an offer gives both choices, ahead of any Take-back: hold still to serve,
  or dodge for the trick.
- A close shave is announced even if it gained no points, until its banner goes or is replaced.
- A watched trick's banner says that they'd seen it from the line, unless it's a repeat.
- The patience meter is measured against a customer's full patience, so it can start short.
- The screen mentions Tab only when it works, except that the title card explains it.
- A customer who insists on their turn says why in place of their greeting, whether or not Tab is
  pressed.
- The next in line laughs at a fresh trick, and is bored by a repeat. They never hide the paddle,
  the customer, a caption or a dropped cone.
- "3/6" means the third turn. The takings list customers in the order of their turns, and then any
  left in line without a cone.
