# Reviews

## 2027-01-09, after close shaves
I played the built game on a terminal, and ran 60 days of random play (200,000 screens) through a
`Session`, checking that each caption showed in full. I tried held and mashed keys, Caps Lock,
pasted and odd text, windows from 40 by 10 to 500 by 150, shrinking the window or stopping the
process in mid-turn, a hangup, no color, no terminal, Enter held through a whole day, and the day's
last cone. The clock kept time, nothing panicked, and I saw no wrong tip or cone count.

### Bugs, worst first
Each was seen in the built game. The keys start from Granny's turn on the first day, once Enter has
begun it.

1. **A Take-back can fail with the scoop in the cone, and score with it outside.**
   - Input: Space, to drop the spare cone, and F. At `TWIST!`, Space, for a Dunce cap that leaves
     the scoop bare. Then F, and D, within a second.
   - Right: a Take-back. The advice and the pause card say "swing the scoop into the empty cone they
     hold", and the scoop is back in its mouth, just where it came out. A bare scoop looks the same
     either way up, so nothing tells the player that it's wrong.
   - Got: nothing. The scoop sits in the cone, the advice stays up, and the cone is dropped. Without
     the second F it's "Take-back! +16". With the day's last cone, that F turns a sale into "got no
     cone", ₺0 and an early closing.
   - The reverse: Space, W, and at `TWIST!` Space, for a Scoop thief. Then F, S, S, and D. The scoop
     arrives below the cone's point, two stations from its mouth, and scores "Take-back! +16".
   - An offer misses it too: D, F, and at `TWIST!` Space, and then Enter. The scoop returns to the
     cone's mouth, and the cone is dropped. NOTES.md says that one which the scoop meets is picked up.
2. **The advice asks for a Take-back that can't be done.**
   - Input: at `TWIST!`, Space. At once C, C, and when the counter says "paddle 3", D.
   - Right: advice that can be followed. Only three cones fit.
   - Got: "Take-back: swing the scoop into the empty cone they hold", until the cone is dropped.
     Doing just that scores nothing, and nothing says why. NOTES.md puts a fresh Take-back first
     whenever a hand holds a cone, so that line has the same gap.
3. **The cue covers a banner's points, and part of a remark.** It only affects the screen.
   - Input: A, W, F. At `TWIST!`, Space, and half a second later D. Do that Space and D again at the
     next `TWIST!`.
   - Right: "Take-back again -5" for as long as the banner is up, since its points are the change in
     delight.
   - Got: it turns into "Take-back again ready". Random play also showed "Take-back again -1 NOW!",
     with a digit covered, and "NOW! GIVE it to me!" for "Just GIVE it to me!".

### For the owner to decide
- **A close shave on a repeat can pay less than the 6 that the ticket promises for every one.** Flip
  at `NOW!`, and flip again at the last tick of the next lunge. The ticket gives +1, and the game
  says "Close shave!  Somersault again -1". It's deliberate, so that repeats always wear delight
  down, and it's the open question in NOTES.md.
- **Pressing → during an offer halves the tip, though the paddle can't go any farther.** Enter and
  then → gives "Snatched! Half tip ₺2", where Enter alone gives ₺4. A test asks for this, and
  README.md says that any other move withdraws an offer. But NOTES.md says that a key that can do
  nothing leaves it standing, and nudging the scoop toward the customer is a natural thing to try.

## 2027-01-09, a second look
I looked where the review above didn't. In tests that I didn't commit, I made every dodge from each
station in reach, either way up, on each `NOW!` tick of each customer. I twisted out of catches made
in mid-swing, mid-flip and mid-fetch, and served from 45,000 random positions. In the built game, I
did as the advice said, paused during a catch, and tried 16 colors, a terminal that gives no size or
stops reading, Ctrl-S and Ctrl-Z (both are ignored). Close shaves came on just the last two ticks,
serving took 3.6 seconds at most, and nothing panicked.

### Bugs, worst first
Both are small, and were seen in the built game. The keys start as above.

1. **The advice asks for an Empty cone when there's no cone left to nest.**
   - Input: start the game until Granny's favorite is Empty cone. A, A and Space, and then C and
     Space in turn until the counter says "stack 0" and "paddle 1". D, D, and at `TWIST!`, Space.
   - Right: advice that can be followed. With one cone left in the day, that trick can't be done.
   - Got: "♥ Empty cone: let them grab a nested cone, and twist." The twist is a Scoop thief, which
     leaves the day's last cone in her hand. After a Take-back the same advice returns, and the next
     twist is "Scoop thief again -5". Missing that Take-back ends in "got no cone" and ₺0.
2. **A twist can send the paddle to another row.** It takes a catch in mid-swing, up or down.
   - Input: at `NOW!`, W. A third of a second later S, S, so that she catches the cone as it passes
     the middle row. There's one tick for that. At `TWIST!`, Space, and then D.
   - Right: the paddle draws back along the middle row, and D is "Take-back! +16", as it is after a
     catch at rest. NOTES.md says that a twist "draws the paddle back one station from where it was
     caught", and that does hold for a catch in a sideways swing.
   - Got: it goes back and also down, to the bottom row. D passes under the cone, and she drops it.

### For the owner to decide
- **A False promise has no `NOW!`.** The advice says "offer it, then dodge the lunge", and README.md
  says to dodge at `NOW!`. But after Enter there's no cue, and the advice becomes "Hold still, and
  let them take it", so a player who waits for the cue serves Granny for ₺4. It's deliberate, though
  neither README.md nor NOTES.md says so. Case 5 of the ticket on serving expects the cue: "Press
  Enter at once, and swing up at NOW!"
- **A Space that's too early swallows one that's in time.** Press it 220 ms before the catch, and
  again 100 ms before. The spare cone drops and the second press does nothing, so she snatches the
  scoop unless there's a third. The second alone is an Empty cone. A claim asks for this, but
  NOTES.md says only that a twist may come up to 200 ms before the catch.
- **With 16 colors, the ghost can't be seen on the top row.** With TERM set to xterm, screen or
  linux, press W, and A at `NOW!`. The ghost is the same blue as the sky. The cone counts and the
  sign for who's next are red on red. README.md says only that it looks best with 256 colors.
- **The advice can name a swing that the paddle has no room for.** With Ding dong as the favorite,
  do one, and swing forward as advised. Next comes "Sky high: as they lunge, swing up", but the
  paddle is on the top row, so W does nothing and she catches it.
- **Q ends the game at once, and it's next to W and A.** Nothing is saved, so one slip in a dodge
  loses the day and the best day's tips, and neither is shown on the way out.
