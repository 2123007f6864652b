# Almost Your Ice Cream
A terminal game about selling Turkish ice cream. Each customer's hand chases where the cone was a
moment ago. Tease them with a long paddle and nested cones, and hand over the scoop before their
delight turns to annoyance. A day is six customers, each quicker than the last, and twenty cones.

    stet build
    tmp/main

It needs a UTF-8 terminal of at least 80 by 24, and looks best with 256 colors.

## Playing
| Key | What it does |
|-|-|
| Arrows, or W A S D | Swing the paddle |
| F | Flip it over |
| Space | Twist off the outer cone or napkin |
| C, N | Fetch another cone (three fit), or a napkin |
| Enter | Begin, or hold the scoop out to serve it. Any other move withdraws the offer |
| P or ? | Pause, and list the twelve tricks |
| Q | Quit |

Hold still, and the hand winds up and lunges. **Dodge** at `NOW!` and it closes on air, but move too
soon and they see it. The pale ghost is where they think the cone is. Or let them catch it, and
**twist** before they react, to leave them holding an empty cone or a napkin.

Fresh tricks build delight, their favorite (♥) counts double, and each repeat costs more than the
last. The tip follows their delight when they get the scoop. It's halved if they snatch it, and
drains away once their patience has run out, so leave a couple of seconds for serving.

## What's proved
- Nothing that the paddle has done within a customer's reaction delay can change how their hand
  reaches (src/reach.stet, and `Visit.tick`).
- The cones on the paddle, in hands, in the stack and on the ground always add up to twenty
  (src/cones.stet).
- No key scores by itself. A dodge counts only as the hand closes with no cone in its grasp, a
  twist only if the hand had caught hold and is left with the cone or the napkin, and a take-back
  only if it loses a cone (src/visit.stet). Which dodge or cone trick it's named as is only tested.
- A fresh trick raises delight unless it's full, a repeat lowers it unless it's gone, and waiting
  never raises it (src/mood.stet).
- For one customer, more delight never means a smaller tip, full delight earns the whole purse if
  the scoop is served, and a snatch never pays better. A visit's ending and delight are final once
  it ends. Each customer gets one receipt, which has a tip only if they were served or snatched the
  scoop (src/mood.stet, src/visit.stet and src/day.stet).

The proofs don't rule out a panic.

## What's only tested
That every trick can be done on every customer, the timing of dodges and twists, the exact points
and tips, which cone goes where, that every customer leaves in the end, the keys and the screen.
