// Paints the stall, the paddle and the customer.
import ./art { Face, in_shadow, ink_of }
import ./customers { Customer }
import ./day { Day, arrival_ticks, farewell_ticks }
import ./demeanor { is_restless, showing_reaction, verdict }
import ./geometry { Point }
import ./hand
import ./paddle
import ./picture { Ink, Picture }
import ./visit { Visit, hand_to_mouth }

const sellers_hands = Point { x: 13, y: 20 }
const counter_y = 25
const shoes_y = 33

// The next in line stands at the back of the pavement, between two of the paddle's stations.
const watchers_neck = Point { x: 31, y: 27 }

// A cone's rim, and the two colors of its pattern.
const waffle: [Ink; 3] = [222, 214, 172]
const toasted: [Ink; 3] = [130, 214, 172]
const ghostly: [Ink; 3] = [61, 61, 61]
const papery: [Ink; 3] = [231, 231, 252]

pub fn paint(day: Day) -> Picture {
  var picture = Picture.new(at => art.backdrop(at))
  if day.phase is not :closed(_) and day.line.next() is some(next) {
    paint_watcher(edit picture, next.customer, day.visit)
  }

  paint_foreground(edit picture, day)
  picture
}

fn paint_foreground(edit picture: Picture, day: Day) {
  visit = day.visit
  paint_stall(edit picture, visit)
  if day.phase is not :closed(_) { paint_customer(edit picture, day) }
  for at in visit.cones.on_ground { picture.stamp(at.moved(-2, 0), art.fallen_cone, ink_of) }

  // Where the customer believes the cone is.
  if day.phase is :teasing and visit.reach.hand.target is some(seen) {
    if seen.grip != visit.paddle.grip() and visit.reach.hand.pose is not :closed(_) {
      paint_cone(edit picture, seen.tip, seen.grip, 0, ghostly)
    }
  }

  paint_paddle(edit picture, visit)
  if day.phase is not :closed(_) { paint_hand(edit picture, day) }
}

fn paint_stall(edit picture: Picture, visit: Visit) {
  picture.stamp(Point { x: 0, y: 0 }, art.awning, ink_of)
  picture.stamp(Point { x: 1, y: 6 }, art.seller, ink_of)
  picture.stamp(Point { x: 0, y: counter_y }, art.counter, ink_of)

  var sway = 0
  if showing_reaction(visit) is some(last) and last.trick is :ding_dong {
    sway = last.age / 3 % 2 * 2 - 1
  }

  picture.stamp(paddle.bell.moved(sway - 2, -7), art.bell, ink_of)

  // Each line of the stack is two cones.
  for level in 0..visit.cones.in_stack.ceil_div(2) {
    middle = Point { x: paddle.supplies.x, y: counter_y - 1 - level }
    picture.line(middle.moved(-1, 0), middle.moved(1, 0), waffle[level % 2 * 2])
  }
}

// A cone under a scoop at `tip`, pointing at `grip`. Each layer of nesting sits a pixel farther
// out.
fn paint_cone(edit picture: Picture, tip: Point, grip: Point, layer: Int, inks: [Ink; 3]) {
  (axis_x, axis_y) = (F64(grip.x - tip.x), F64(grip.y - tip.y))
  length = axis_x.hypot(axis_y)
  for down in -12..=12 {
    for right in -12..=12 {
      depth = (F64(right) * axis_x + F64(down) * axis_y) / length - F64(2 + layer)
      sideways = (F64(right) * axis_y - F64(down) * axis_x).abs() / length
      if 0.0 <= depth <= 7.0 and sideways <= 2.9 - depth * 0.36 {
        ink = if depth < 1.0 { inks[0] } else { inks[1 + (right + down).floor_mod(2)] }
        picture.dot(tip.moved(right, down), ink)
      }
    }
  }
}

fn paint_treat(edit picture: Picture, tip: Point, grip: Point, cones: Int) {
  for layer in 0..cones {
    paint_cone(edit picture, tip, grip, layer, if layer % 2 == 0 { waffle } else { toasted })
  }

  picture.stamp(tip.moved(-2, -3), art.scoop, ink_of)
}

fn paint_paddle(edit picture: Picture, visit: Visit) {
  tip = visit.paddle.tip
  picture.line(sellers_hands, tip, ink_of(if visit.twist % 2 == 1 { 'W' } else { 'G' }))
  picture.stamp(sellers_hands.moved(-2, -1), art.fist, ink_of)
  if visit.has_scoop() {
    return picture.stamp(tip.moved(-1, -1), "GG\nGG\nGG", ink_of)
  }

  // The cones wobble as they're twisted.
  grip = visit.paddle.grip().moved(visit.twist % 2, 0)
  paint_treat(edit picture, tip, grip, visit.cones.on_paddle)
  if visit.napkin is :wrapped {
    paint_cone(edit picture, tip, grip, visit.cones.on_paddle, papery)
  }
}

// How far to the right of their place at the stall the customer is, as they come and go.
fn stroll(day: Day) -> Int {
  match day.phase {
    :greeting(ticks) => arrival_ticks - ticks
    :farewell(ticks) => max(ticks - (farewell_ticks - arrival_ticks), 0)
    :teasing | :closed(_) => 0
  }
}

fn hand_position(day: Day) -> Point {
  // The hand is drawn where it really is, so it can't seem to cheat either.
  claim if day.phase is :teasing { result == day.visit.reach.hand.at }

  at = day.visit.reach.hand.at
  drawn_in = if day.phase is :farewell(ticks) {
    at.toward(hand.rest.moved(-2, 0), ticks)
  } else {
    at
  }

  drawn_in.moved(stroll(day), 0)
}

pub fn expression(visit: Visit) -> Face {
  if visit.ending is some(:stormed_off | :out_of_cones) { return :furious }
  if visit.has_scoop() {
    return if verdict(visit.mood) is :happy | :thrilled { :laughing } else { :bored }
  }

  if visit.mood.is_annoyed() { return :furious }
  if visit.reach.hand.pose is :winding_up(_) | :lunging(_) or visit.is_held() { return :intent }
  reacting_face(visit) else if is_restless(visit.mood) { :bored } else { :curious }
}

// The face that a trick brings, to the customer and the next in line alike.
fn reacting_face(visit: Visit) -> Face? {
  last = try showing_reaction(visit)
  if last.is_fresh { :laughing } else { :bored }
}

fn paint_watcher(edit picture: Picture, customer: Customer, visit: Visit) {
  look = art.look(customer)
  picture.stamp(watchers_neck.moved(-3, 0), art.distant_body, l => in_shadow(ink_of(match l {
    'X' => look.shirt
    'Z' => look.trousers
    else => l
  })))

  face = reacting_face(visit) else :curious
  paint_head(edit picture, watchers_neck, look, face, visit, in_shadow)
}

fn paint_head(
  edit picture: Picture,
  neck: Point,
  look: art.Look,
  face: Face,
  visit: Visit,
  lit: fn(Ink) -> Ink,
) {
  // They shake with laughter.
  bob = if face is :laughing and visit.reaction is some(last) { last.age / 4 % 2 } else { 0 }
  skin: Ink = if face is :furious { 203 } else { ink_of('S') }
  picture.stamp(neck.moved(-3, bob - 6), art.face(face), l => {
    lit(if l == 'F' { skin } else { ink_of(l) })
  })

  picture.stamp(neck.moved(-5, bob - 10), look.hair, l => lit(ink_of(l)))
}

fn paint_customer(edit picture: Picture, day: Day) {
  look = art.look(day.visit.customer)
  face = expression(day.visit)
  wrist = hand_position(day).moved(2, 0)

  // They edge forward as they stretch.
  lean = max(hand.rest.x - wrist.x, 0) / 4
  neck = Point { x: 73 + stroll(day) - lean, y: 18 + look.stoop }
  for leg in [-2, 2] {
    stride = (neck.x / 2).floor_mod(2) * leg.sign()
    for side in 0..2 {
      hip = neck.moved(leg + side - 1, 8)
      picture.line(hip, Point { x: hip.x + stride, y: shoes_y }, ink_of(look.trousers))
    }

    picture.stamp(Point { x: neck.x + leg + stride - 2, y: shoes_y }, "KKK", ink_of)
  }

  picture.stamp(neck.moved(-4, 0), art.torso, l => ink_of(if l == 'X' { look.shirt } else { l }))
  paint_head(edit picture, neck, look, face, day.visit, ink => ink)

  for side in 0..2 {
    picture.line(neck.moved(-4, 2 + side), wrist.moved(0, side), ink_of(look.shirt))
  }
}

fn paint_hand(edit picture: Picture, day: Day) {
  visit = day.visit
  at = hand_position(day)
  if visit.has_scoop() {
    paint_treat(edit picture, at.moved(0, -hand_to_mouth), at, 1)
  }

  match visit.cones.in_hand {
    :nothing => {}
    :napkin => picture.stamp(at.moved(-3, -4), art.napkin, ink_of)
    :cone(is_upside_down) => {
      // A rim is painted two pixels from `tip`. Starting a pixel beyond the mouth puts the rim
      // right beside the spot that the scoop has to come to.
      beyond_mouth = hand_to_mouth + 1
      tip = at.moved(0, if is_upside_down { beyond_mouth } else { -beyond_mouth })
      paint_cone(edit picture, tip, at, 0, waffle)
    }
  }

  match visit.reach.hand.pose {
    _ if visit.has_scoop() or visit.is_held() or visit.cones.in_hand is :cone(_) => {
      picture.stamp(at.moved(-1, -1), art.grasp, ink_of)
    }
    _ if visit.ending is not none => picture.stamp(at.moved(-1, -1), art.fist, ink_of)
    :resting | :stalking => picture.stamp(at.moved(-2, -1), art.open_hand, ink_of)
    :winding_up(_) | :lunging(_) => picture.stamp(at.moved(-2, -2), art.spread_hand, ink_of)
    :snapping | :closed(_) => picture.stamp(at.moved(-1, -1), art.fist, ink_of)
  }
}
