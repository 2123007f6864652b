# Almost Your Ice Cream
This is a terminal game about selling Turkish ice cream. Each customer's hand chases where the cone
was a moment ago. You tease them with a long paddle and nested cones, and hand over the scoop before
their delight turns to annoyance. In a day you have six customers and twenty cones, and the aim is
to earn as much in tips as you can.

## Building it
The game is written in Stet. Run these from the top of the project, to build it and then start it:

    stet build
    tmp/main

It needs a UTF-8 terminal of at least 80 by 24, and looks best with 256 colors. To check a change,
run `stet prove --thorough` and then `stet test --thorough --scripts`.

## Your first customer
1. The game opens on a card that says `ALMOST YOUR ICE CREAM`. Press **Enter**. The top line says
   `1/6 Granny Nermin`, and she says `Be gentle, dear.` Her favorite trick has a `♥`. It's drawn at
   random, and these steps work whichever it is.
2. Press **Enter** to begin, and keep still. Her hand comes up to the cone, and a cue beside it says
   `ready` and then `NOW!`
3. At `NOW!`, press **W** to swing up. She misses and says `Whoa, up there!` A banner says
   `Sky high!`, with the delight that it earned.
4. Keep still through her next lunge, so that she catches the cone. When the cue says `TWIST!`,
   press **Space**. She says `Got it! ...It's empty?` and the banner says `Empty cone!`
5. Press **Enter** straight away to offer the scoop. The advice near the bottom says
   `Hold still to serve, or dodge the lunge for a False promise.` Keep still, and she takes it.
6. The banner says `Served! Tip ₺12`. The tip is ₺15 instead if her favorite is Sky high, and ₺16 if
   it's Empty cone. If you dodged at the very end of `NOW!`, that was a close shave, and she adds
   another ₺2 or ₺3.
7. She walks off, and the top line says `2/6 Todd the tourist`. Press **Enter** to carry on, or
   **Q** to quit.

## Playing
| Key | What it does |
|-|-|
| Arrows, or W A S D | Swing the paddle |
| F | Flip it over |
| Space | Twist off the outer cone or napkin |
| C, N | Fetch another cone (three fit), or a napkin |
| Enter | Begin, or hold the scoop out to serve it. Any other move that does something withdraws the offer |
| Tab | Before a turn, swap the customer at the stall with the next in line |
| P or ? | Pause, and list the twelve tricks, with what each is worth to this customer |
| Q | Quit at once |

Hold still, and the hand winds up and lunges. **Dodge** at `NOW!` and it closes on air, but move too
soon and they see it. The pale ghost is where they think the cone is. Or let them catch it, and
**twist** before they react, to leave them holding an empty cone or a napkin. An offer gets its
`NOW!` too: hold still to serve, or dodge for a False promise.

Fresh tricks build delight, their favorite (♥) counts double, and each repeat of a trick costs five
points more than the last. The tip is the customer's purse times their delight, in percent, when
they get the scoop. It's halved if they snatch it. No trick scores while your offer stands, so a
fumbled handover is neither fined nor paid for.

Once their patience has run out they're annoyed, and their delight drains away, so leave about three
seconds for serving. When it's gone, and they've been annoyed for three seconds, they storm off
without a tip, though not while they're holding the scoop or being tricked.

Hold your nerve for a **close shave**, which is a dodge in the last 80 ms before the hand closes. It
leaves 6 more points of delight, up to 100, and those aren't doubled or halved. It softens a repeat
too, though that still costs at least a point.

The day ends with its takings. After two seconds, Enter starts another. NOTES.md has the finer
points of the rules.

## The line
All six line up as a day begins. On the first day each is quicker than the last, and later days can
come in any order. The line is shown before each turn, with everyone's purse and favorite.

Only the next in line watches a turn, and it changes their own:
- **They've seen it.** A trick that scored while they watched (~) is worth half, though it's still
  fresh, and a favorite still doubles that.
- **They're warmed up.** Their delight starts at 10, plus a fifth of the final delight of each
  customer whom they watched being served.
- **They've been waiting.** Their patience starts shorter by a tenth of the teasing that they
  watched, and by three seconds at most.

Before a turn, Tab swaps the first two, and Tab again swaps them back. Whoever is sent back watches
that turn too, remembers all that they've watched, and then insists on their own.

## Known limits
- With only 16 colors, some things are hard to see, such as the ghost, the cone counts and the sign
  for who's next.
- With the paddle flipped on the top row, a cue can cover part of a banner or a remark.
- The hand holds every cone straight. So a cone that's caught high up in mid-flip may have its mouth
  out of the scoop's reach, and then it can't be taken back.

## What's proved
These rules are proved for every order of moves and ticks. A tick is one step of the game, and there
are 25 a second. The exact statements are the claims in the files that each heading names.

### The customer's hand (reach.stet, hand.stet and visit.stet)
- Customers don't cheat. During a turn, nothing that the paddle has done within their reaction delay
  can change how their hand reaches.
- A hand closes exactly where they saw a cone, and then stays put for longer than that delay.

### Tricks and offers (visit.stet, tricks.stet and captions.stet)
- Every miss, twisted catch and take-back scores one trick, named for what happened to the hand,
  unless an offer stands. Nothing else scores.
- A key that can do nothing never withdraws an offer.
- A twist that works withdraws any offer, and sends the paddle back. After a swing, a flip or an
  offer, the empty cone is picked up just when the scoop gets to its mouth with room for it.
- A miss that scores is a close shave just if the hand would have caught the cones where they were
  two ticks before.
- During a turn, the advice never gives the recipe of a trick that NOTES.md calls ruled out.

### Delight and tips (mood.stet, visit.stet, day.stet and app.stet)
- Fresh tricks build delight and repeats wear it down, unless it's already full or gone. A favorite,
  a watched trick and a close shave each count as this page says.
- Without a trick, delight never rises during a turn, and it holds while there's patience left.
- The tip is worked out as this page says, and rounded down. Nobody tips twice or without their ice
  cream, and the best day's tips are never lowered.

### Cones (cones.stet, visit.stet and day.stet)
- There are always twenty. During a turn, one only changes place when the play calls for it, and
  none that's been served or dropped comes back until the next day.
- Every cone on the ground is inside the picture, taking it to be six pixels by three.

### Turns and days (line.stet, visit.stet, day.stet and app.stet)
- A customer is changed only by the turns that they watched that day, in the three ways under "The
  line".
- Everyone gets exactly one turn a day unless the cones run out, and nobody is sent back for two
  turns. Pressing Tab twice leaves the game as it was.
- A customer is served as soon as they have hold of an offered scoop, and snatches any other after
  their reaction delay, unless a twist comes first. They storm off just when this page says. Nothing
  else ends a turn but running out of cones.
- Once a turn has begun, the next customer comes or the stall closes within two minutes of play.
- The takings stay up for two seconds of play before any key can start another day.
- No move or tick can make the rules crash or hang.

## What's only tested
The proofs stop short of the clock, the keyboard and the screen. So it's only tested that a tick
takes 40 ms, that each key makes its move, and that the game waits while the window is too small.
Tests also check the counts, meters, captions, advice, line and takings against the game, and play
the walk-through above. A few of the remarks and most of the artwork have no test.

These parts of the rules are only tested too:
- Tests check how the paddle, a hand and a falling cone travel, and that a hand ever gets there.
- They check that every trick can be done on every customer, when a key has to come for a dodge or a
  close shave, and fetching a napkin.
- They check each trick's worth, how fast delight drains, the count of tricks on a receipt, and the
  sum of a day's tips.
- They check that later days are shuffled, and that any order can come up.

A crash in the drawing isn't ruled out. Its indexes and arithmetic are checked as it runs, and so is
the color of each letter in a sprite.
