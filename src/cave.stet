// The shape of the cave, and when the water reaches each part of it.
import random { Rng }
import ./rooms { Room }

pub const move_minutes = 1

// The lowest chamber stays dry for `head_start` minutes, and each one above it for `pace` more.
pub table Tide | party_size: Size | levels: Size | width: Size | head_start: Size | pace: Size {
  neap         | 5                | 3            | 2           | 11               | 6
  ordinary     | 7                | 4            | 3           | 11               | 5
  spring       | 8                | 5            | 3           | 11               | 4
}

// Level 0 is the highest. A chamber opens onto its neighbours on the same level, and its climb, if
// it has one, leads to the same column of the level above.
pub data Chamber { room: Room, level: Size, column: Size, has_climb: Bool }

pub type Direction = up | down | left | right

// A chamber's number is its place in `chambers`, which run from the highest to the lowest.
pub data Cave { tide: Tide, chambers: List<Chamber> } where chambers.size > 0

pub fn Cave.dig(tide: Tide, edit rng: Rng) -> Cave {
  claim result.tide == tide and result.chambers.size == tide.levels * tide.width
  claim every n, chamber in result.chambers { chamber.level == n / tide.width }

  var rooms = Room.all.list(), chambers = List<Chamber>()
  rng.shuffle(edit rooms)
  for level in 0..tide.levels {
    invariant chambers.size == level * tide.width
    invariant every n, chamber in chambers { chamber.level == n / tide.width }

    var columns = List.filled_by(tide.width, column => column)
    rng.shuffle(edit columns)
    for rank, column in columns {
      invariant chambers.size == level * tide.width + rank

      // A chamber with no higher neighbour always gets a climb, so that it isn't a trap.
      has_higher_neighbour = columns[..rank].any(higher => (higher - column).abs() == 1)
      has_climb = level > 0 and (not has_higher_neighbour or rng.below(2) == 0)
      chambers.push(Chamber { room: rooms[chambers.size], level, column, has_climb })
    }
  }

  Cave { tide, chambers }
}

pub fn Cave.lowest(self) -> Size { @chambers.size - 1 }

pub fn Cave.level_count(self) -> Int { @chambers[@lowest()].level + 1 }

pub fn Cave.last_dry_minute(self, chamber: Int) -> Int {
  @tide.head_start + @tide.pace * (@lowest() - chamber)
}

pub fn Cave.is_dry(self, chamber: Int, minute: Int) -> Bool { minute <= @last_dry_minute(chamber) }

// The water takes the lowest chamber first, one chamber at a time, and gives none back.
pub proof fn water_rises(cave: Cave, higher: Int, lower: Int, minute: Int, later: Int) {
  require 0 <= higher < lower < cave.chambers.size, minute <= later
  claim cave.last_dry_minute(lower) < cave.last_dry_minute(higher)
  claim if cave.is_dry(lower, later) { cave.is_dry(lower, minute) and cave.is_dry(higher, later) }
}

// The timetable in README.md. The numbers are repeated here so that a slip in `Tide` is refused.
pub proof fn water_keeps_time(cave: Cave, chamber: Int, minute: Int) {
  require 0 <= chamber < cave.chambers.size

  spec pace = match cave.tide {
    :neap => 6
    :ordinary => 5
    :spring => 4
  }

  spec chambers_below = cave.chambers.size - 1 - chamber
  claim cave.is_dry(chamber, minute) == (minute <= 11 + pace * chambers_below)
}

pub fn Cave.is_highest_on_level(self, chamber: Int) -> Bool {
  chamber == 0 or @chambers[chamber - 1].level != @chambers[chamber].level
}

// Returns how many chambers lie above a level, which is also the number of its highest.
pub fn Cave.count_above(self, level: Int) -> Int {
  last = @chambers.find_last_where(chamber => chamber.level < level) else return 0
  last + 1
}

// Returns the chambers of one level, from left to right.
pub fn Cave.row(self, level: Int) -> List<Int> {
  @numbers().filter(n => @chambers[n].level == level).sorted_by(n => @chambers[n].column)
}

pub fn Cave.numbers(self) -> List<Int> { List.filled_by(@chambers.size, n => n) }

// Says whether a passage leads this way from one chamber to another. Each goes both ways.
pub spec fn opens(from: Chamber, direction: Direction, to: Chamber) -> Bool {
  match direction {
    :up => climbs_to(from, to)
    :down => climbs_to(to, from)
    :left => is_left_of(to, from)
    :right => is_left_of(from, to)
  }
}

spec fn climbs_to(lower: Chamber, upper: Chamber) -> Bool {
  lower.has_climb and lower.level == upper.level + 1 and lower.column == upper.column
}

spec fn is_left_of(left: Chamber, right: Chamber) -> Bool {
  left.level == right.level and left.column + 1 == right.column
}

pub fn Cave.neighbour(self, chamber: Int, direction: Direction) -> Int? {
  claim match result {
    some(next) =>
      0 <= next < @chambers.size and opens(@chambers[chamber], direction, @chambers[next])
    none => every other in @chambers { not opens(@chambers[chamber], direction, other) }
  }

  here = @chambers[chamber]
  @chambers.find_where(there => match direction {
    :up => here.has_climb and there.level == here.level - 1 and there.column == here.column
    :down => there.has_climb and there.level == here.level + 1 and there.column == here.column
    :left => there.level == here.level and there.column == here.column - 1
    :right => there.level == here.level and there.column == here.column + 1
  })
}

// Says whether one passage leads from a chamber to another that's still dry at this minute.
pub spec fn Cave.can_step(self, from: Int, to: Int, minute: Int) -> Bool {
  opaque
  0 <= from < @chambers.size
    and 0 <= to < @chambers.size
    and minute <= @last_dry_minute(to)
    and any way: Direction { @neighbour(from, way) == to }
}

// Says whether a walk that sets off at `minute` can reach `to` by just so many passages, a minute
// each, and find every chamber that it enters dry.
pub spec fn Cave.can_walk(self, from: Int, to: Int, minute: Int, passages: Int) -> Bool {
  if passages <= 0 { return passages == 0 and from == to }
  any via in 0..@chambers.size {
    @can_walk(from, via, minute, passages - 1) and @can_step(via, to, minute + passages)
  }
}

// Returns the minutes that it takes to walk between two chambers by the shortest way that stays
// dry, setting off at `minute`. Returns none if the water cuts off every way.
pub fn Cave.walking_time(self, from: Int, to: Int, minute: Int) -> Size? {
  claim if result is some(minutes) and from != to { minutes > 0 and @is_dry(to, minute + minutes) }

  // The way is a real one, there's none shorter, and none is overlooked.
  claim if result is some(minutes) { @can_walk(from, to, minute, minutes) }
  claim every passages: Size {
    if @can_walk(from, to, minute, passages) { result is some(minutes) and minutes <= passages }
  }

  var reached = Set.of([from]), frontier: List<Int> = [from], elapsed: Size = 0
  while not frontier.is_empty() {
    invariant every n in frontier { @can_walk(from, n, minute, elapsed) }
    invariant if reached.has(to) { frontier.has(to) }
    invariant every passages in 0..elapsed { not @can_walk(from, to, minute, passages) }
    invariant every n: Int {
      if @can_walk(from, n, minute, elapsed) { reached.has(n) }
    }

    invariant @only_way_out(reached, frontier, minute + elapsed)

    if frontier.has(to) { return elapsed }
    elapsed += move_minutes
    frontier = @beyond(frontier, reached, minute + elapsed)
    reached.extend(frontier)
  }

  prove every passages: Size {
    if passages >= elapsed { not @can_walk(from, to, minute, passages) }
  } by {
    no_way_out(self, reached, from, to, minute, elapsed, passages)
  }

  none
}

// Returns the chambers that are one passage beyond the frontier, new, and dry at this minute.
fn Cave.beyond(self, frontier: [Int], reached: Set<Int>, minute: Int) -> List<Int> {
  claim every n in result {
    @is_dry(n, minute) and not reached.has(n) and frontier.any(via => @can_step(via, n, minute))
  }

  claim every via in frontier {
    every n: Int {
      if @can_step(via, n, minute) { reached.has(n) or result.has(n) }
    }
  }

  frontier.flat_map(n => @dry_neighbours(n, minute)).filter(n => not reached.has(n))
}

pub fn Cave.dry_neighbours(self, chamber: Int, minute: Int) -> List<Int> {
  claim every n in result { @is_dry(n, minute) and @can_step(chamber, n, minute) }
  claim every n: Int {
    if @can_step(chamber, n, minute) { result.has(n) }
  }

  Direction.all.filter_map(way => @neighbour(chamber, way)).filter(n => @is_dry(n, minute))
}

// A step that can be taken later can be taken now.
proof fn sooner_is_drier(cave: Cave, from: Int, to: Int, minute: Int, later: Int) {
  about cave.can_step(from, to, minute), cave.can_step(from, to, later)
  claim if minute <= later and cave.can_step(from, to, later) { cave.can_step(from, to, minute) }
}

// Says whether every passage from a reached chamber to a new, dry one starts in the frontier.
spec fn Cave.only_way_out(self, reached: Set<Int>, frontier: [Int], minute: Int) -> Bool {
  every inner in 0..@chambers.size {
    every outer in 0..@chambers.size {
      if reached.has(inner) and @can_step(inner, outer, minute) {
        reached.has(outer) or frontier.has(inner)
      }
    }
  }
}

// Once the frontier is empty, no longer walk gets anywhere new.
proof fn no_way_out(
  cave: Cave,
  reached: Set<Int>,
  from: Int,
  to: Int,
  minute: Int,
  elapsed: Size,
  passages: Size,
) {
  require elapsed <= passages, cave.only_way_out(reached, [], minute + elapsed)
  require every n: Int {
    if cave.can_walk(from, n, minute, elapsed) { reached.has(n) }
  }

  claim if cave.can_walk(from, to, minute, passages) { reached.has(to) }

  if passages > elapsed {
    prove every via in 0..cave.chambers.size {
      if cave.can_walk(from, via, minute, passages - 1) { reached.has(via) }
    } by {
      no_way_out(cave, reached, from, via, minute, elapsed, passages - 1)
    }
  }
}
