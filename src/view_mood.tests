// How a customer's mood shows, in their words, their face and the meters.
import extra/tui { Style }
import ./art { Face }
import ./picture { ink_on }
import ./scene { expression }
import ./game_helpers { first_day, hold_back }
import ./player_helpers { Player, meter }
import ./wait_helpers { wait }

const green = ink_on(114, 233)
const red = Style { ..ink_on(203, 233), bold: true }

// Granny has been brought to this delight. Her favorite is the first of these dodges.
fn delighted_to(delight: Int) -> Player {
  (keys, close_shaves) = match delight {
    39 => ("wsds", 0)
    40 => ("ws", 1)
    69 => ("wsdaff", 2)
    70 => ("wsda", 3)
    else => panic("there's no routine for that delight")
  }

  var player = Player.new(first_day(grannys_favorite: :sky_high), "\r")
  player.dodge_each(keys, close_shaves)
  expect player.delight() == delight
  player
}

// The remark is the only thing that's written in black on white.
fn Player.remark(self) -> Text? {
  @frame()
    .runs()[4]
    .first_where(run => run.style == ink_on(16, 231))
    .map(run => "{run.text.trim()}")
}

test "a customer gets restless with under 100 ticks of patience left, and annoyed after the last" {
  var player = Player.new(first_day(), "\raa")
  wait(edit player.state, 650)
  expect player.remark() is none and player.style_of(1, "███") == green
  expect player.advice() == "That's out of their reach. Swing forward to tempt them."
  expect expression(player.state.day.visit) == :curious

  wait(edit player, 1)
  expect player.remark() == "All right, very funny..." and player.style_of(1, "███") == red
  expect player.advice() == "Their patience is nearly gone. Enter serves it."
  expect expression(player.state.day.visit) == :bored

  wait(edit player.state, 99)
  expect player.screen().contains("Patience {meter(0)}")
    and not player.screen().contains("ANNOYED!")
  wait(edit player, 1)
  expect player.screen().contains("Patience ANNOYED!  ")
}

test "a customer who's served speaks and looks as their delight says, unless they're annoyed" {
  (delight, remark, face) = each(
    (39, "Oh. Is that it?", Face.bored),
    (40, "That was fun!", Face.laughing),
    (69, "That was fun!", Face.laughing),
    (70, "Bravo! Teşekkürler!", Face.laughing),
  )
  is_annoyed = each(false, true)
  var player = delighted_to(delight)
  hold_back(edit player.state, patience: if is_annoyed { -1 } else { 0 })
  player.press("\r")
  player.wait_to_see("Served!")
  expect player.delight() == delight
  expect player.remark() == if is_annoyed { "Finally." } else { remark }
  expect expression(player.state.day.visit) == if is_annoyed { :bored } else { face }
}
