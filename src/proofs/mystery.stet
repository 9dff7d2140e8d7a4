// Why the dealer needn't play on from a position that it has won before: all the players who are
// in one position get the same hints, and the same step takes them all to another.
part of mystery

spec fn Mystery.is_playing(self, descent: Descent) -> Bool {
  evidence = descent.evidence
  evidence.cave == @cave
    and @runs_downhill()
    and evidence.party == @party
    and evidence.fits(@evening)
    and descent.whereabouts is not :hauled_out
}

// Says whether two players differ only in how they settled the levels below this one.
spec fn Mystery.are_alike(self, one: Descent, other: Descent, level: Int) -> Bool {
  @is_playing(one)
    and @is_playing(other)
    and one.whereabouts == other.whereabouts
    and one.minute == other.minute
    and 0 <= level <= bottom(one.evidence)
    and settles_from(one.evidence, level + 1, @evening)
    and settles_from(other.evidence, level + 1, @evening)
    and every n in 0..=level {
      one.evidence.on_level(n).clues == other.evidence.on_level(n).clues
    }
}

spec fn Mystery.is_at(self, descent: Descent, position: Position) -> Bool {
  levels = position.clues_by_level.size
  @is_playing(descent)
    and descent.whereabouts == position.whereabouts
    and descent.minute == position.minute
    and 0 < levels <= bottom(descent.evidence) + 1
    and settles_from(descent.evidence, levels, @evening)
    and every n in 0..levels {
      descent.evidence.on_level(n).clues == position.clues_by_level[n]
    }
}

spec fn Mystery.is_sure_for_all_like(self, descent: Descent, par: Int) -> Bool {
  every other: Descent {
    every level: Int {
      if @are_alike(descent, other, level) { @is_sure_from(other, par) }
    }
  }
}

spec fn Mystery.is_sure_at(self, position: Position, par: Int) -> Bool {
  opaque
  every descent: Descent {
    if @is_at(descent, position) { @is_sure_from(descent, par) }
  }
}

spec fn Mystery.are_sure(self, won: Map<Position, Size>) -> Bool {
  every position, par in won { @is_sure_at(position, par) }
}

spec fn Mystery.is_sure_step(self, position: Position, step: Action, par: Int) -> Bool {
  opaque
  every before: Descent {
    every after: Descent {
      if @is_at(before, position) and rules.is_step(before, step, after, @evening) {
        after.minute > before.minute and @is_sure_from(after, par)
      }
    }
  }
}

// A step that wins by one minute wins by any later one.
proof fn later_will_do(mystery: Mystery, position: Position, step: Action, par: Int, later: Int) {
  about mystery.is_sure_step(position, step, par), mystery.is_sure_step(position, step, later)
  claim if par <= later and mystery.is_sure_step(position, step, par) {
    mystery.is_sure_step(position, step, later)
  }
}

proof fn settle_alike(mystery: Mystery, one: Descent, other: Descent, level: Int) {
  require mystery.is_playing(one), mystery.is_playing(other), 0 <= level <= bottom(one.evidence)
  require one.evidence.on_level(level).clues == other.evidence.on_level(level).clues
  claim settles(one.evidence, level, mystery.evening)
    == settles(other.evidence, level, mystery.evening)
}

proof fn all_settle_alike(mystery: Mystery, one: Descent, other: Descent, level: Int) {
  require mystery.are_alike(one, other, level)
  claim every n in 0..=bottom(one.evidence) {
    settles(one.evidence, n, mystery.evening) == settles(other.evidence, n, mystery.evening)
  } by {
    if n <= level { settle_alike(mystery, one, other, n) }
  }
}

proof fn sure_once_solved(mystery: Mystery, descent: Descent, par: Int) {
  require descent.minute <= par
  require mystery.is_playing(descent), settles_from(descent.evidence, 0, mystery.evening)
  claim mystery.is_sure_from(descent, par)
}

proof fn all_sure_once_solved(mystery: Mystery, descent: Descent) {
  spec par = descent.minute

  require settles_from(descent.evidence, 0, mystery.evening)

  claim mystery.is_sure_for_all_like(descent, par)

  prove every other: Descent {
    every level: Int {
      if mystery.are_alike(descent, other, level) { mystery.is_sure_from(other, par) }
    }
  } by {
    all_settle_alike(mystery, descent, other, level)
    sure_once_solved(mystery, other, par)
  }
}

proof fn all_sure_at(mystery: Mystery, descent: Descent, position: Position, par: Int) {
  require mystery.is_at(descent, position), mystery.is_sure_at(position, par)
  require not settles(descent.evidence, position.clues_by_level.size - 1, mystery.evening)
  claim mystery.is_sure_for_all_like(descent, par)

  prove every other: Descent {
    every level: Int {
      if mystery.are_alike(descent, other, level) { mystery.is_sure_from(other, par) }
    }
  } by {
    all_settle_alike(mystery, descent, other, level)
    prove mystery.is_at(other, position)
  }
}

proof fn stay_alike(
  mystery: Mystery,
  one: Descent,
  other: Descent,
  level: Int,
  step: Action,
  next: Descent,
  after: Descent,
) {
  require mystery.are_alike(one, other, level), mystery.is_playing(next), next.minute > one.minute
  require rules.is_step(one, step, next, mystery.evening)
  require rules.is_step(other, step, after, mystery.evening)
  require detective.keeps_to(one, step, level)
  claim mystery.are_alike(next, after, level)

  possible_alike(mystery, one, other, level, step)
  same_step(mystery, one, other, step, next, after)

  // What they find is on this level, so it unsettles nothing below.
  stays_settled(mystery, one, level, step, next)
  stays_settled(mystery, other, level, step, after)
}

proof fn same_step(
  mystery: Mystery,
  one: Descent,
  other: Descent,
  step: Action,
  next: Descent,
  after: Descent,
) {
  require mystery.is_playing(one), mystery.is_playing(other), mystery.is_playing(next)
  require one.whereabouts == other.whereabouts, one.minute == other.minute, next.minute > one.minute
  require rules.is_step(one, step, next, mystery.evening)
  require rules.is_step(other, step, after, mystery.evening), rules.is_possible(other, step)
  claim next.whereabouts == after.whereabouts and next.minute == after.minute
  claim mystery.is_playing(after)
  claim if step is :search(_) {
    next.evidence.clues.last() is some(clue)
      and next.evidence.clues == one.evidence.clues + [clue]
      and after.evidence.clues == other.evidence.clues + [clue]
  } else {
    next.evidence == one.evidence and after.evidence == other.evidence
  }
}

proof fn stays_settled(
  mystery: Mystery,
  before: Descent,
  level: Int,
  step: Action,
  after: Descent,
) {
  require mystery.is_playing(before), mystery.is_playing(after), level >= 0
  require rules.is_step(before, step, after, mystery.evening),
    detective.keeps_to(before, step, level)
  require settles_from(before.evidence, level + 1, mystery.evening)
  claim settles_from(after.evidence, level + 1, mystery.evening)

  prove every n in level + 1..=bottom(before.evidence) {
    settles(after.evidence, n, mystery.evening)
  } by {
    settle_alike(mystery, before, after, n)
  }
}

proof fn possible_alike(mystery: Mystery, one: Descent, other: Descent, level: Int, step: Action) {
  require mystery.are_alike(one, other, level), detective.keeps_to(one, step, level)
  require rules.is_possible(one, step)
  claim rules.is_possible(other, step)
}

proof fn step_is_sure(
  mystery: Mystery,
  descent: Descent,
  position: Position,
  step: Action,
  next: Descent,
  par: Int,
) {
  require mystery.is_at(descent, position), mystery.is_playing(next), next.minute > descent.minute
  require rules.is_step(descent, step, next, mystery.evening),
    mystery.is_sure_for_all_like(next, par)
  require detective.keeps_to(descent, step, position.clues_by_level.size - 1)
  claim mystery.is_sure_step(position, step, par)

  prove every before: Descent {
    every after: Descent {
      if mystery.is_at(before, position) and rules.is_step(before, step, after, mystery.evening) {
        after.minute > before.minute and mystery.is_sure_from(after, par)
      }
    }
  } by {
    stay_alike(mystery, descent, before, position.clues_by_level.size - 1, step, next, after)
  }
}

proof fn position_is_sure(
  mystery: Mystery,
  descent: Descent,
  position: Position,
  holder: Gatherer,
  advised: Advice,
  par: Int,
) {
  spec level = position.clues_by_level.size - 1

  require mystery.is_at(descent, position), not settles(descent.evidence, level, mystery.evening)
  require holder == mystery.evening.carrier_out_of(level, mystery.cave)
  require detective.follow(descent, level, holder) == advised, descent.minute <= par
  require every step in advised.steps { mystery.is_sure_step(position, step, par) }

  claim mystery.is_sure_at(position, par)

  prove every other: Descent {
    if mystery.is_at(other, position) { mystery.is_sure_from(other, par) }
  } by {
    settle_alike(mystery, descent, other, level)
    prove identical(descent.evidence.on_level(level), other.evidence.on_level(level))
    prove detective.follow(other, level, holder) == advised

    sure_by_steps(mystery, other, position, advised, par)
  }
}

proof fn sure_by_steps(
  mystery: Mystery,
  descent: Descent,
  position: Position,
  advised: Advice,
  par: Int,
) {
  require mystery.is_at(descent, position), descent.minute <= par
  require if detective.hint(descent) returns told { told == :settle(advised) }
  require every step in advised.steps { mystery.is_sure_step(position, step, par) }
  claim mystery.is_sure_from(descent, par)

  prove every trip: Trip {
    if mystery.follows_hints(descent, trip.stops) { mystery.is_on_course(trip.stops, par) }
  } by {
    if trip.stops.size > 1 {
      spec rest = Trip { stops: trip.stops[1..] }
      prove mystery.is_hinted(descent, trip.stops[1])
      prove mystery.is_sure_from(trip.stops[1], par) and trip.stops[1].minute > descent.minute
      prove mystery.follows_hints(trip.stops[1], rest.stops)
      prove mystery.is_on_course(rest.stops, par)
    }
  }
}
