// Lemmas for the proofs of `Nest.lead_followers` and `Nest.settle`.
part of nest

// How many of the first `ants` aren't in the line.
spec fn count_outside(line: [Size], ants: Int) -> Int {
  claim result >= 0

  if ants <= 0 { return 0 }
  count_outside(line, ants - 1) + Int(not line.any(member => member == ants - 1))
}

proof fn one_fewer_outside(line: [Size], follower: Size, ants: Int) {
  require not line.has(follower)
  claim count_outside(line + [follower], ants) == count_outside(line, ants) - Int(follower < ants)

  if ants > 0 { one_fewer_outside(line, follower, ants - 1) }
}

// One laden ant has gone down a cell, and any empty ant who was there has taken her place.
spec fn is_one_slide(now: [Ant], before: [Ant], slider: Size) -> Bool {
  hold_same_drops(now, before)
    and slider < before.size
    and before[slider].drops > 0
    and now[slider].spot.column == before[slider].spot.column
    and now[slider].spot.row == before[slider].spot.row + 1
    and every i in 0..now.size {
      if before[i].spot == now[slider].spot {
        before[i].drops == 0 and now[i].spot == before[slider].spot
      } else {
        i == slider or now[i].spot == before[i].spot
      }
    }
}

proof fn empty_make_way(now: [Ant], before: [Ant], slider: Size) {
  require are_apart(before), is_one_slide(now, before, slider)
  claim have_empty_made_way(now, before)

  prove every i in 0..now.size {
    if before[i].drops == 0 {
      before[i].spot.row - now[i].spot.row
        == laden_below(now, now[i].spot) - laden_below(before, before[i].spot)
    }
  } by {
    only_slider_counts(now, before, now[i].spot, before[i].spot, slider)
  }
}

spec fn is_laden_below(ant: Ant, spot: Spot) -> Bool { ant.drops > 0 and is_above(spot, ant.spot) }

proof fn only_slider_counts(now: [Ant], before: [Ant], to: Spot, from: Spot, slider: Size) {
  require now.size == before.size
  require every j in 0..now.size {
    j == slider or is_laden_below(now[j], to) == is_laden_below(before[j], from)
  }

  claim laden_below(now, to) - laden_below(before, from)
    == if slider < now.size {
      Int(is_laden_below(now[slider], to)) - Int(is_laden_below(before[slider], from))
    } else {
      0
    }

  if now.size > 0 {
    only_slider_counts(now[..now.size - 1], before[..now.size - 1], to, from, slider)
  }
}
