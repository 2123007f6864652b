import extra/tui { Frame }
import ./customers { Customer }
import ./stage { dodge, finish, visit_with, wait_until }

test "the face follows the mood" {
  var visit = visit_with(:granny, 1)
  expect expression(visit) == :curious
  wait_until(edit visit, now => now.reach.hand.pose is :lunging(_))
  expect expression(visit) == :intent
  dodge(edit visit, [:flip])
  expect expression(visit) == :laughing
  dodge(edit visit, [:flip])
  expect expression(visit) == :bored
  visit.play(:swing(:back))
  visit.play(:swing(:back))
  finish(edit visit)
  expect expression(visit) == :furious
}

test "every customer and every face can be painted" {
  var picture = Picture.new(at => art.backdrop(at))
  look = art.look(each(Customer.all))
  corner = Point { x: 0, y: 0 }
  picture.stamp(corner, look.hair, ink_of)
  picture.stamp(corner, art.face(each(Face.all)), l => if l == 'F' { 0 } else { ink_of(l) })
  expect ink_of(look.shirt) != ink_of('S') and ink_of(look.trousers) != ink_of('S')
}

fn drawn(day: Day) -> Text {
  var frame = Frame.new((80, 18))
  paint(day).show(edit frame, 0)
  frame.text()
}

test "the picture follows the paddle" {
  var day = Day.new(1)
  day.begin_teasing()
  var flipped = copy day
  flipped.play(:flip)
  expect drawn(day) == drawn(flipped)
  day.tick()
  flipped.tick()
  expect drawn(day) != drawn(flipped)
}

// Painting a pixel changes nothing only if it already had that ink.
fn has_ink(picture: Picture, at: Point, ink: Ink) -> Bool {
  var dotted = copy picture
  dotted.dot(at, ink)
  dotted == picture
}

test "the ghost stays where the cone was until the customer has seen it move" {
  var day = Day.new(1)
  day.begin_teasing()
  for _ in 0..21 { day.tick() }
  was_at = day.visit.paddle.grip()
  day.play(:swing(:back))
  for _ in 0..20 { day.tick() }
  expect has_ink(paint(day), was_at, ghostly[1])
  for _ in 0..3 { day.tick() }
  expect not has_ink(paint(day), was_at, ghostly[1])
}
