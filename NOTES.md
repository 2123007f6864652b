# Notes

## Open questions
- The spec says what a customer may reach by, but nothing about touch. Here a hand that has closed
  stays where it is for at least the reaction delay, whatever it feels. The face and the delight
  meter respond to a trick at once.
- The spec has no place for a cone that was served. It counts as "in a hand" for the rest of the
  day. A cone that's dropped counts as on the ground from the moment that it starts to fall.

## Rules that must always hold
1. **Customers don't cheat.** A hand reaches using only what its owner saw at least one reaction
   delay ago.
2. **A trick is something that happened to the hand.** It's recognized from what the hand caught or
   missed, and no key scores by itself.
3. **No cone appears or vanishes.** Every cone is on the paddle, in a hand, in the stack or on the
   ground.
4. **Fresh tricks build delight, and repeats wear it down.**
5. **The tip is earned by timing.** It follows the delight at the moment that the scoop changes
   hands, stalling never raises it, and nobody tips twice or without their ice cream.
6. **The game never gets stuck.** Every customer leaves in the end, whatever I press.
