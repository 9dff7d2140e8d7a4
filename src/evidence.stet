// All that the player knows, and what follows from it. Nothing here can see what really happened.
import ./cast { Gatherer, Marks, Spot }
import ./cave { Cave }
import ./evening { Collision }

pub data Clue { chamber: Int, spot: Spot, marks: Marks }

pub data Evidence {
  cave: Cave,
  party: List<Gatherer>,
  bringer: Gatherer,  // who came up with the splendid bucket
  clues: List<Clue> = [],
}

pub fn Evidence.marks(self, chamber: Int, spot: Spot) -> Marks? {
  @clues.first_where(clue => clue.chamber == chamber and clue.spot == spot)?.marks
}

// Returns the collisions that would explain the marks found in a chamber, taken by itself.
pub fn Evidence.explanations(self, chamber: Int) -> List<Collision> {
  collisions_among(@party).filter(collision => {
    @clues.all(clue => clue.chamber != chamber or collision.marks(clue.spot) == clue.marks)
  })
}

fn collisions_among(party: [Gatherer]) -> List<Collision> {
  var collisions = List<Collision>()
  for first in party {
    for second in party {
      if Int(first) < Int(second) { collisions.push(Collision { first, second }) }
    }
  }

  collisions
}

// Returns everyone who could have filled the bucket, going by the clues so far.
pub fn Evidence.suspects(self) -> List<Gatherer> { @holders_before(0) }

// Returns everyone who could have had the bucket just before the collision in a chamber.
pub fn Evidence.holders_before(self, chamber: Int) -> List<Gatherer> {
  trails = @trails(chamber)
  @party.filter(who => trails.any(trail => trail.holder == who))
}

// One way that the evening could have gone from some chamber onward. Nobody collides twice on a
// level, so it remembers the collisions that it has used on the level that it's still climbing.
data Trail { holder: Gatherer, used: List<Collision> }

fn Evidence.trails(self, chamber: Int) -> Set<Trail> {
  if chamber == @cave.chambers.size { return Set.of([Trail { holder: @bringer, used: [] }]) }

  explanations = @explanations(chamber)
  leaves_level = @cave.is_highest_on_level(chamber)
  Set.of(@trails(chamber + 1).keys().flat_map(trail => {
    explanations
      .filter(collision => trail.allows(collision))
      .map(collision => trail.back_through(collision, leaves_level))
  }))
}

fn Trail.allows(self, collision: Collision) -> Bool {
  @used.all(other => not other.involves(collision.first) and not other.involves(collision.second))
}

fn Trail.back_through(self, collision: Collision, leaves_level: Bool) -> Trail {
  Trail {
    holder: collision.passes_on(@holder),
    used: if leaves_level { [] } else { [collision] + @used },
  }
}
