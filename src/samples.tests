// A small case that's written out by hand, for the tests of several modules.
import ./cave { Cave, Chamber }
import ./descent { Action, Descent }
import ./evening { Collision, Evening }
import ./evidence { Evidence }

// Each chamber's number and last dry minute:
//
//   Chapel (1, 23) --- Library (0, 29)
//         |                  |
//   Pantry (2, 17) --- Ballroom (3, 11)
pub fn small_cave() -> Cave {
  Cave {
    tide: :neap,
    chambers: [
      Chamber { room: :library, level: 0, column: 1, has_climb: false },
      Chamber { room: :chapel, level: 0, column: 0, has_climb: false },
      Chamber { room: :pantry, level: 1, column: 0, has_climb: true },
      Chamber { room: :ballroom, level: 1, column: 1, has_climb: true },
    ],
  }
}

// The bucket goes from Agatha to Edgar in the Library, and on to Cosmo in the Ballroom.
pub fn small_evening() -> Evening {
  Evening {
    picker: :agatha,
    collisions: [
      Collision(:agatha, :edgar),
      Collision(:cosmo, :hester),
      Collision(:agatha, :barnaby),
      Collision(:cosmo, :edgar),
    ],
  }
}

pub fn no_clues() -> Evidence {
  Evidence {
    cave: small_cave(),
    party: [:agatha, :barnaby, :cosmo, :edgar, :hester],
    bringer: :cosmo,
  }
}

pub fn after(actions: [Action]) -> Descent {
  var descent = Descent(no_clues())
  for action in actions { _ = descent.act(action, small_evening()) }
  descent
}
