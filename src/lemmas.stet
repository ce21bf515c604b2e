// Lemmas for the proofs of `Nest.lead_followers` and `Nest.settle`.
part of nest

// How many of the first `ants` aren't in the line.
spec fn count_outside(line: [Size], ants: Int) -> Int {
  claim result >= 0

  if ants <= 0 { return 0 }
  count_outside(line, ants - 1) + Int(not line.any(member => member == ants - 1))
}

proof fn one_fewer_outside(line: [Size], follower: Size, ants: Int) {
  require not line.has(follower)
  claim count_outside(line + [follower], ants) == count_outside(line, ants) - Int(follower < ants)

  if ants > 0 { one_fewer_outside(line, follower, ants - 1) }
}

// One laden ant has gone down a cell, and any empty ant who was there has taken her place.
spec fn is_one_slide(now: [Ant], before: [Ant], slider: Size) -> Bool {
  hold_same_drops(now, before)
    and slider < before.size
    and before[slider].drops > 0
    and now[slider].spot.column == before[slider].spot.column
    and now[slider].spot.row == before[slider].spot.row + 1
    and every i in 0..now.size {
      if before[i].spot == now[slider].spot {
        before[i].drops == 0 and now[i].spot == before[slider].spot
      } else {
        i == slider or now[i].spot == before[i].spot
      }
    }
}

proof fn empty_make_way(now: [Ant], before: [Ant], slider: Size) {
  require are_apart(before), is_one_slide(now, before, slider)
  claim have_empty_made_way(now, before)
}
