// A proof that more open ground, more props and less sap never make a tunnel close sooner. Nothing
// here is built into the program.
import ./forecast { Countdowns }
import ./grid { spot_count }
import ./ground { Ground, Terrain }
import ./healing { after_waiting }
import ./sap
import ./veins { Veins }

spec fn is_as_open(cell: Ground, rival: Ground) -> Bool {
  match (cell, rival) {
    (:open(wound), :open(other)) => wound.gap >= other.gap and wound.support >= other.support
    (:open(_), _) => rival.is_living()
    (_, :open(_)) => false
    else => rival.is_living() or not cell.is_living()
  }
}

// Whether the first mountain is at least as open as the second everywhere, and no better supplied.
pub spec fn lags(terrain: Terrain, veins: Veins, rival: Terrain, rival_veins: Veins) -> Bool {
  every spot in 0..spot_count {
    is_as_open(terrain[spot], rival[spot])
      and (rival_veins.works_at(spot) or not veins.works_at(spot))
  }
}

proof fn is_fed_no_better(
  terrain: Terrain,
  veins: Veins,
  rival: Terrain,
  rival_veins: Veins,
  steps: Size,
) {
  require lags(terrain, veins, rival, rival_veins)
  claim every spot in 0..spot_count {
    if sap.is_fed(terrain, veins, spot, steps) { sap.is_fed(rival, rival_veins, spot, steps) }
  }

  if steps > 0 {
    is_fed_no_better(terrain, veins, rival, rival_veins, steps - 1)
  }
}

pub proof fn lags_a_turn_later(terrain: Terrain, veins: Veins, rival: Terrain, rival_veins: Veins) {
  require lags(terrain, veins, rival, rival_veins)
  claim lags(healing.knit(terrain, veins), veins, healing.knit(rival, rival_veins), rival_veins)

  is_fed_no_better(terrain, veins, rival, rival_veins, 0)
  is_fed_no_better(terrain, veins, rival, rival_veins, 1)
  is_fed_no_better(terrain, veins, rival, rival_veins, 2)
  is_fed_no_better(terrain, veins, rival, rival_veins, 3)
  is_fed_no_better(terrain, veins, rival, rival_veins, 4)
}

// A mountain that lags never catches up, so none of its openings is the first to close.
pub proof fn always_lags(
  terrain: Terrain,
  veins: Veins,
  rival: Terrain,
  rival_veins: Veins,
  turns: Size,
) {
  require lags(terrain, veins, rival, rival_veins)
  claim lags(
    after_waiting(terrain, veins, turns),
    veins,
    after_waiting(rival, rival_veins, turns),
    rival_veins,
  )
  claim every spot in 0..spot_count {
    if after_waiting(rival, rival_veins, turns)[spot] is :open(_) {
      after_waiting(terrain, veins, turns)[spot] is :open(_)
    }
  }

  if turns > 0 {
    always_lags(terrain, veins, rival, rival_veins, turns - 1)
    lags_a_turn_later(
      after_waiting(terrain, veins, turns - 1),
      veins,
      after_waiting(rival, rival_veins, turns - 1),
      rival_veins,
    )
  }
}

// Whether no opening's count has dropped by more than one, and none that showed ∞ has gained a
// count.
pub spec fn drops_by_one_at_most(terrain: Terrain, before: Countdowns, after: Countdowns) -> Bool {
  every spot in 0..spot_count {
    if terrain[spot] is :open(_) and after[spot] is some(left) {
      before[spot] is some(had) and left >= had - 1
    }
  }
}

// What lagging behind a turn of waiting means for the counts that the player reads.
pub proof fn counts_never_jump(before: Terrain, before_veins: Veins, after: Terrain, veins: Veins) {
  require lags(after, veins, healing.knit(before, before_veins), before_veins)
  claim drops_by_one_at_most(
    before,
    forecast.countdowns(before, before_veins),
    forecast.countdowns(after, veins),
  )

  prove every spot in 0..spot_count {
    if before[spot] is :open(_) and forecast.countdowns(after, veins)[spot] is some(left) {
      after_waiting(before, before_veins, left + 1)[spot] is :scar
    }
  } by {
    left = forecast.countdowns(after, veins)[spot] else 0
    always_lags(after, veins, healing.knit(before, before_veins), before_veins, left)
    waits_one_turn_first(before, before_veins, left)
  }
}

proof fn waits_one_turn_first(terrain: Terrain, veins: Veins, turns: Size) {
  claim after_waiting(healing.knit(terrain, veins), veins, turns)
    == after_waiting(terrain, veins, turns + 1)
  claim healing.only_heals(terrain, after_waiting(terrain, veins, turns + 1))

  if turns > 0 { waits_one_turn_first(terrain, veins, turns - 1) }
}
