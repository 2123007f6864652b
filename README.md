# Almost Your Ice Cream
A terminal game about selling Turkish ice cream. Each customer's hand chases where the cone was a
moment ago. Tease them with a long paddle and nested cones, and hand over the scoop before their
delight turns to annoyance. A day is a line of six customers, and twenty cones.

    stet build
    tmp/main

It needs a UTF-8 terminal of at least 80 by 24, and looks best with 256 colors.

## Playing
| Key | What it does |
|-|-|
| Arrows, or W A S D | Swing the paddle |
| F | Flip it over |
| Space | Twist off the outer cone or napkin |
| C, N | Fetch another cone (three fit), or a napkin |
| Enter | Begin, or hold the scoop out to serve it. Any other move withdraws the offer |
| Tab | Before a turn, swap the customer at the stall with the next in line |
| P or ? | Pause, and list the twelve tricks, with what each is worth to this customer |
| Q | Quit |

Hold still, and the hand winds up and lunges. **Dodge** at `NOW!` and it closes on air, but move too
soon and they see it. The pale ghost is where they think the cone is. Or let them catch it, and
**twist** before they react, to leave them holding an empty cone or a napkin.

Fresh tricks build delight, their favorite (♥) counts double, and each repeat costs more than the
last. The tip follows their delight when they get the scoop. It's halved if they snatch it, and
drains away once their patience has run out, so leave about three seconds for serving. No trick
scores while your offer stands, so a fumbled handover is neither fined nor paid for.

Hold your nerve for a **close shave**: a dodge that scores, where the hand would have caught the
cone if it had stayed where it was 80 ms before the hand closed. From rest, that means moving on one
of the last two ticks, for any customer. It's the same trick as ever, but leaves 6 more points of
delight, up to 100, and those aren't doubled or halved. It softens a repeat too, though that still
costs at least a point. Catches and Take-backs are never close shaves.

The day ends with its takings. After two seconds, Enter starts another.

## The line
All six line up as a day begins. On the first day each is quicker than the last, and later days are
shuffled. The line is shown before each turn, with everyone's purse and favorite.

Only the next in line watches a turn, and it changes their own:
- **They've seen it.** A trick that scored while they watched (~) is worth half, though it's still
  fresh, and a favorite still doubles that.
- **They're warmed up.** Their delight starts at 10, plus a fifth of the final delight of each
  customer whom they watched being served.
- **They've been waiting.** Their patience starts shorter by a tenth of the teasing that they
  watched, and by three seconds at most.

Before a turn, Tab swaps the first two, and Tab again swaps them back. Whoever is sent back watches
that turn too, remembers all that they've watched, and then insists on their own.

## What's proved
The proofs cover the rules, for every order of moves and ticks, and they count time in ticks. That a
tick takes 40 ms, that each key makes its move, and what's drawn are only tested.

- **Customers don't cheat.** While a visit lasts, nothing that the paddle has done within the
  customer's reaction delay can change how their hand reaches. It closes exactly where they saw a
  cone, and then stays put for longer than that delay (src/reach.stet, src/hand.stet and
  `Visit.tick`). How it moves on the way there, and that it does get there, are only tested.
- **A trick is something that happened to the hand.** Every miss, every catch that's twisted out of,
  and every cone that's plucked back scores one trick, unless an offer stands. Nothing else does,
  and no key scores by itself. A miss is named from where the scoop and the cone went, in the order
  that NOTES.md gives, and a catch by what the hand was left with. A twist that works sends the
  paddle back, and the cone isn't picked up again without a swing, a flip or an offer
  (src/visit.stet and src/tricks.stet). Where a swing or a flip takes the paddle, and fetching a
  napkin, are only tested.
- **A close shave comes only from a miss that scores, and pays once.** Such a miss is one just when
  the hand closes within catching distance of where the cones were two ticks before. On that tick it
  leaves 6 more points of delight than the dodge otherwise would, up to 100, except that a repeat
  always ends at least a point down, or at 0. Any other trick gets none of those points
  (src/visit.stet and src/mood.stet). Which key presses make one, and what the banner and the pause
  card say, are only tested.
- **Serving isn't a trick.** While an offer stands, a miss or a pick-up leaves the customer's
  delight, patience and list of tricks just as waiting would, and doesn't keep them from storming
  off. A twist that works withdraws the offer, and scores (src/visit.stet). That the banner, the
  remarks and the receipt leave such a miss out is only tested.
- **No cone appears or vanishes.** The cones on the paddle, in hands, in the stack and on the ground
  always add up to twenty. Each tick of a visit moves just the cones that the play calls for, and
  none comes back from the ground or from a served customer until the next day (src/cones.stet,
  src/visit.stet and src/day.stet).
- **Every cone on the ground is inside the picture,** with room for six pixels by three, as it falls
  and where it lies (src/cones.stet). That it's drawn in just that room, and the path that it falls
  by, are only tested.
- **Fresh tricks build delight, and repeats wear it down,** unless it's already full or gone. The
  favorite counts double, a watched trick half, and each repeat of a trick costs five points more
  than the last, before a close shave's points are added. Without a trick, delight never rises
  during a turn, and it holds while there's patience left (src/mood.stet and `Visit.tick`). Each
  trick's worth, and how fast delight drains, are only tested.
- **A customer is changed only by the turns that they watched as next in line,** and starts with
  just the delight, patience and watched tricks that the three rules above give. Nobody starts with
  a delight above 50, or with under ten seconds of patience. A favorite lasts all day, and a new day
  forgets all that anyone watched (src/line.stet, src/day.stet and src/app.stet).
- **Everyone gets exactly one turn a day,** unless the cones run out, and nobody is sent back for
  two turns. The first day's line starts in the usual order (src/line.stet and src/day.stet). That
  later days are shuffled, and that any order can come up, are only tested.
- **Pressing Tab twice leaves the game as it was.** Tab swaps the first two just when the game is
  waiting to begin a turn, for someone who isn't last and wasn't sent back for the turn before. It
  moves no cone, and at any other time it changes nothing (src/line.stet and src/app.stet).
- **The tip is earned by timing.** A visit ends as served just when a hand has hold of an offered
  scoop, and as snatched when it has held one that isn't offered for a reaction delay, unless a twist
  comes first. A customer storms off just when their delight is gone, they've been annoyed for three
  seconds, and they aren't holding the scoop or being tricked. The tip is the purse times the
  delight in percent at that moment, halved for a snatch, and nothing without the ice cream. Each
  customer who's had their turn gets one receipt, which is never rewritten (src/mood.stet,
  src/visit.stet and src/day.stet).
- **The game never gets stuck.** Once the teasing has begun, whatever moves are made, the next
  customer has come or the stall has closed within two minutes of play, not counting pauses. No
  command or tick can make the rules panic or hang (src/day.stet and src/app.stet). A panic in the
  drawing isn't ruled out.
- **The takings stay up.** However the stall closes, no key starts another day, or is remembered for
  that, until 50 ticks have passed outside a pause. From then on Enter starts one, unless it's
  ending a pause (src/day.stet and src/app.stet). When the prompt shows is only tested.
- The best day's tips are never lowered, and each day's are weighed against them as the next begins
  (src/app.stet). Adding up a day's receipts is only tested.

## What's only tested
Besides those named above: that every trick can be done on every customer, the timing of dodges,
that each customer takes as long to react by the clock as the screen says, that the game waits while
the window is too small, that the counts, meters, captions, line and takings match the game, and
that the next in line is drawn, reacts and hides nothing. A few of the remarks and hints, the higher
ranks and most of the artwork have no test.

## What's checked as it runs
The drawing code's indexes and arithmetic, and that each letter of a sprite has a color.
