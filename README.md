# Almost Your Ice Cream
This is a terminal game about selling Turkish ice cream. Each customer's hand chases where the cone
was a moment ago. You tease them with a long paddle and nested cones, and hand over the scoop before
their delight turns to annoyance. In a day you have six customers and twenty cones, and the aim is
to earn as much in tips as you can.

## Building it
The game is written in Stet. Run these from the top of the project, to build it and then start it:

    stet build
    tmp/main

It needs a UTF-8 terminal of at least 80 by 24, and looks best with 256 colors. To check a change,
run `stet prove --thorough` and then `stet test --thorough --scripts`.

## Your first customer
1. The game opens on a card that says `ALMOST YOUR ICE CREAM`. Press **Enter**. The top line says
   `1/6 Granny Nermin`, and she says `Be gentle, dear.` Her favorite trick has a `♥`. It's drawn at
   random, and these steps work whichever it is.
2. Press **Enter** to begin, and keep still. Her hand comes up to the cone, and a cue beside it says
   `ready` and then `NOW!`
3. At `NOW!`, press **W** to swing up. She misses and says `Whoa, up there!` A banner says
   `Sky high!`, with the delight that it earned.
4. Keep still through her next lunge, so that she catches the cone. When the cue says `TWIST!`,
   press **Space**. She says `Got it! ...It's empty?` and the banner says `Empty cone!`
5. Press **Enter** straight away to offer the scoop. The advice near the bottom says
   `Hold still to serve, or dodge the lunge for a False promise.` Keep still, and she takes it.
6. The banner says `Served! Tip ₺12`. The tip is ₺15 instead if her favorite is Sky high, and ₺16 if
   it's Empty cone. If you dodged at the very end of `NOW!`, that was a close shave, and she adds
   another ₺2 or ₺3.
7. She walks off, and the top line says `2/6 Todd the tourist`. Press **Enter** to carry on, or
   **Q** to quit.

## Playing
| Key | What it does |
|-|-|
| Arrows, or W A S D | Swing the paddle |
| F | Flip it over |
| Space | Twist off the outer cone or napkin |
| C, N | Fetch another cone (three fit), or a napkin |
| Enter | Begin, or hold the scoop out to serve it. Any other move that does something withdraws the offer |
| Tab | Before a turn, swap the customer at the stall with the next in line |
| P or ? | Pause, and list the twelve tricks, with what each is worth to this customer |
| Q | Quit at once |

Hold still, and the hand winds up and lunges. **Dodge** at `NOW!` and it closes on air, but move too
soon and they see it. The pale ghost is where they think the cone is. Or let them catch it, and
**twist** before they react, to leave them holding an empty cone or a napkin. An offer gets its
`NOW!` too: hold still to serve, or dodge for a False promise.

Fresh tricks build delight, their favorite (♥) counts double, and each repeat costs more than the
last. The tip is the customer's purse times their delight, in percent, when they get the scoop. It's
halved if they snatch it. No trick scores while your offer stands, so a fumbled handover is neither
fined nor paid for.

Once their patience has run out they're annoyed, and their delight drains away, so leave about three
seconds for serving. When it's gone, and they've been annoyed for three seconds, they storm off
without a tip.

Hold your nerve for a **close shave**, which is a dodge in the last 80 ms before the hand closes. It
leaves 6 more points of delight, up to 100, and those aren't doubled or halved. It softens a repeat
too, though that still costs at least a point.

The day ends with its takings. After two seconds, Enter starts another. NOTES.md has the finer
points of the rules.

## The line
All six line up as a day begins. On the first day each is quicker than the last, and later days can
come in any order. The line is shown before each turn, with everyone's purse and favorite.

Only the next in line watches a turn, and it changes their own:
- **They've seen it.** A trick that scored while they watched (~) is worth half, though it's still
  fresh, and a favorite still doubles that.
- **They're warmed up.** Their delight starts at 10, plus a fifth of the final delight of each
  customer whom they watched being served.
- **They've been waiting.** Their patience starts shorter by a tenth of the teasing that they
  watched, and by three seconds at most.

Before a turn, Tab swaps the first two, and Tab again swaps them back. Whoever is sent back watches
that turn too, remembers all that they've watched, and then insists on their own.

## Known limits
- With only 16 colors, some things are hard to see, such as the ghost, the cone counts and the sign
  for who's next.
- With the paddle flipped on the top row, a cue can cover part of a banner or a remark.
- The hand holds every cone straight. So a cone that's caught high up in mid-flip may have its mouth
  out of the scoop's reach, and then it can't be taken back.

## What's proved
These rules are proved for every order of moves and ticks. A tick is one step of the game, and there
are 25 a second. The proofs stop short of the clock, the keyboard and the screen: that a tick takes
40 ms, that each key makes its move, and all that's drawn or written are only tested. So is the way
that the paddle, a reaching hand or a falling cone travels.

- **Customers don't cheat.** During a turn, nothing that the paddle has done within the customer's
  reaction delay can change how their hand reaches. It closes exactly where they saw a cone, and
  then stays put for longer than that delay (src/reach.stet, src/hand.stet and src/visit.stet). That
  it ever gets there is only tested.
- **A trick is something that happened to the hand.** Every miss, every catch that's twisted out of,
  and every cone that's taken back scores one trick, unless an offer stands. Nothing else does, and
  no key scores by itself. A miss is named from where the scoop and the cone went, in the order that
  NOTES.md gives, and a catch by what the hand was left with (src/visit.stet and src/tricks.stet).
- **A Take-back needs a move.** A twist that works sends the paddle back, along the row nearest to
  the catch, and the empty cone isn't picked up without a swing, a flip or an offer. After one, it's
  picked up just when the scoop is within two pixels of its mouth and there's room for it, however
  the paddle is flipped. The mouth is above the hand, or below it after a Dunce cap
  (src/visit.stet).
- **A close shave comes only from a miss that scores, and pays once.** The miss is a close shave if,
  and only if, the hand would have caught the cones where they were two ticks before. It leaves 6
  more points of delight than the dodge otherwise would, up to 100, except that a repeat always ends
  at least a point down, or at 0. No other trick gets those points (src/visit.stet and
  src/mood.stet).
- **Serving isn't a trick.** While an offer stands, a miss or a pick-up leaves the customer's
  delight, patience and list of tricks just as waiting would, and doesn't keep them from storming
  off. A twist that works withdraws the offer, and scores (src/visit.stet).
- **A key that can do nothing never withdraws an offer.** A move withdraws it only if it sends the
  paddle to another station, flips it, starts a twist, or sends for a cone or a napkin that there's
  a place for. An offer that still stands after another move means that the move changed nothing
  (src/visit.stet).
- **During a turn, the advice never gives the recipe of a trick that's ruled out:** a Take-back with
  a full paddle, an Empty cone with fewer than two cones on the paddle and in the stack, or a Sky
  high, Limbo or Nose tickler with no station left in that direction (src/captions.stet). What it
  says instead is only tested.
- **No cone appears or vanishes.** The cones on the paddle, in hands, in the stack and on the ground
  always add up to twenty. During a turn, one only changes place when the play calls for it. None
  comes back from the ground or from a served customer until the next day (src/cones.stet,
  src/visit.stet and src/day.stet).
- **Every cone on the ground is inside the picture,** as it falls and where it lies, taking it to be
  six pixels by three (src/cones.stet).
- **Fresh tricks build delight, and repeats wear it down,** unless it's already full or gone. The
  favorite counts double, a watched trick half, and each repeat of a trick costs five points more
  than the last, before a close shave's points are added. Without a trick, delight never rises
  during a turn, and it holds while there's patience left (src/mood.stet and src/visit.stet). Each
  trick's worth, and how fast delight drains, are only tested.
- **A customer is changed only by the turns that they watched as next in line,** and in just the
  three ways listed under "The line". Nobody starts with a delight above 50, or with under ten
  seconds of patience. A favorite lasts all day, and a new day forgets all that anyone watched
  (src/line.stet, src/day.stet and src/app.stet).
- **Everyone gets exactly one turn a day,** unless the cones run out, and nobody is sent back for
  two turns. The first day's line starts in the usual order (src/line.stet and src/day.stet). That
  later days are shuffled, and that any order can come up, are only tested.
- **Pressing Tab twice leaves the game as it was.** Before a turn, Tab swaps the first two, unless
  the one at the stall is last, or was sent back for the turn before. It moves no cone, and at any
  other time it changes nothing (src/line.stet and src/app.stet).
- **The tip is earned by timing.** It's the customer's purse times their delight, in percent, as the
  scoop changes hands. It's halved for a snatch, rounded down, and nothing without the ice cream.
  Each customer who's had their turn gets one receipt, which is never rewritten (src/mood.stet,
  src/visit.stet and src/day.stet).
- **A turn ends when it should.** The customer is served as soon as they have hold of an offered
  scoop, and snatches any other after holding it for their reaction delay, unless a twist comes
  first. They storm off once their delight is gone and they've been annoyed for three seconds, but
  not while they're holding the scoop or being tricked. Nothing else ends a turn but running out of
  cones (src/visit.stet).
- **The game never gets stuck.** Once the teasing has begun, whatever moves are made, the next
  customer has come or the stall has closed within two minutes of play, not counting pauses. No move
  or tick can make the rules crash or hang (src/day.stet and src/app.stet). A crash in the drawing
  isn't ruled out.
- **The takings stay up.** However the stall closes, no key starts another day, or is remembered for
  that, until two seconds have passed outside a pause. From then on Enter starts one, unless it's
  ending a pause (src/day.stet and src/app.stet).
- **The best day's tips are never lowered,** and a better day replaces them as the next begins
  (src/app.stet).

## What's only tested
Besides those named above: that every trick can be done on every customer, when a key has to come
for a dodge or a close shave, fetching a napkin, the count of tricks on a receipt, adding up a day's
tips, and that the game waits while the window is too small.

On the screen, tests check that each customer takes as long to react by the clock as it says, that
the counts, meters, captions, line and takings match the game, and that the next in line is drawn,
reacts and hides nothing. A few of the remarks and hints, the higher ranks and most of the artwork
have no test.

## What's checked as it runs
The drawing code's indexes and arithmetic, and that each letter of a sprite has a color.
