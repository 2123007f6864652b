// What's proved about a visit over several ticks. None of this runs in the game.
part of visit

// **A close shave goes by where the cones really were.** From any state, let a tick pass and note
// where they are. Make any moves before each of the next two. If a miss scores on the last, it's a
// close shave just if the hand would have caught the cones where they were noted.
pub fn shave_looks_back_two_ticks(start: Visit, first: [Move], second: [Move]) -> ProofOnly<Bool> {
  proved require start.is_sound()

  claim result

  var visit = start
  visit.tick()
  spec noted = visit
  visit.play_all(first)
  visit.tick()
  visit.play_all(second)
  spec before = visit
  visit.tick()
  proof_only(
    if scored(before, visit) is some(:air(_, _)) {
      would_catch = noted.cones.on_paddle > 0 and is_on_grip(Visit { ..noted, reach: visit.reach })
      visit.reaction?.is_close_shave == would_catch
    }
  )
}

fn Visit.play_all(edit self, moves: [Move]) {
  proved require @is_sound()

  claim @is_sound() and @reach == old @reach and @ending == old @ending

  for move in moves { @play(move) }
}
