# Reviews

## 2027-01-09, after close shaves
I played the built game on a terminal, and ran 60 days of random play (200,000 screens) through a
`Session`, checking that each caption showed in full. I tried held and mashed keys, Caps Lock,
pasted and odd text, windows from 40 by 10 to 500 by 150, shrinking the window or stopping the
process in mid-turn, a hangup, no color, no terminal, Enter held through a whole day, and the day's
last cone. The clock kept time, nothing panicked, and I saw no wrong tip or cone count.

### Bugs, worst first
Each was seen in the built game. The keys start from Granny's turn on the first day, once Enter has
begun it.

1. **A Take-back can fail with the scoop in the cone, and score with it outside.**
   - Input: Space, to drop the spare cone, and F. At `TWIST!`, Space, for a Dunce cap that leaves
     the scoop bare. Then F, and D, within a second.
   - Right: a Take-back. The advice and the pause card say "swing the scoop into the empty cone they
     hold", and the scoop is back in its mouth, just where it came out. A bare scoop looks the same
     either way up, so nothing tells the player that it's wrong.
   - Got: nothing. The scoop sits in the cone, the advice stays up, and the cone is dropped. Without
     the second F it's "Take-back! +16". With the day's last cone, that F turns a sale into "got no
     cone", ₺0 and an early closing.
   - The reverse: Space, W, and at `TWIST!` Space, for a Scoop thief. Then F, S, S, and D. The scoop
     arrives below the cone's point, two stations from its mouth, and scores "Take-back! +16".
   - An offer misses it too: D, F, and at `TWIST!` Space, and then Enter. The scoop returns to the
     cone's mouth, and the cone is dropped. NOTES.md says that one which the scoop meets is picked up.
2. **The advice asks for a Take-back that can't be done.**
   - Input: at `TWIST!`, Space. At once C, C, and when the counter says "paddle 3", D.
   - Right: advice that can be followed. Only three cones fit.
   - Got: "Take-back: swing the scoop into the empty cone they hold", until the cone is dropped.
     Doing just that scores nothing, and nothing says why. NOTES.md puts a fresh Take-back first
     whenever a hand holds a cone, so that line has the same gap.
3. **The cue covers a banner's points, and part of a remark.** It only affects the screen.
   - Input: A, W, F. At `TWIST!`, Space, and half a second later D. Do that Space and D again at the
     next `TWIST!`.
   - Right: "Take-back again -5" for as long as the banner is up, since its points are the change in
     delight.
   - Got: it turns into "Take-back again ready". Random play also showed "Take-back again -1 NOW!",
     with a digit covered, and "NOW! GIVE it to me!" for "Just GIVE it to me!".

### For the owner to decide
- **A close shave on a repeat can pay less than the 6 that the ticket promises for every one.** Flip
  at `NOW!`, and flip again at the last tick of the next lunge. The ticket gives +1, and the game
  says "Close shave!  Somersault again -1". It's deliberate, so that repeats always wear delight
  down, and it's the open question in NOTES.md.
- **Pressing → during an offer halves the tip, though the paddle can't go any farther.** Enter and
  then → gives "Snatched! Half tip ₺2", where Enter alone gives ₺4. A test asks for this, and
  README.md says that any other move withdraws an offer. But NOTES.md says that a key that can do
  nothing leaves it standing, and nudging the scoop toward the customer is a natural thing to try.
