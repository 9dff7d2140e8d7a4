// A small case that's written out by hand, for the tests of several modules.
import ./cave { Cave, Chamber }

// Each chamber's number and last dry minute:
//
//   Chapel (1, 23) --- Library (0, 29)
//         |                  |
//   Pantry (2, 17) --- Ballroom (3, 11)
pub fn small_cave() -> Cave {
  Cave {
    tide: :neap,
    chambers: [
      Chamber { room: :library, level: 0, column: 1, has_climb: false },
      Chamber { room: :chapel, level: 0, column: 0, has_climb: false },
      Chamber { room: :pantry, level: 1, column: 0, has_climb: true },
      Chamber { room: :ballroom, level: 1, column: 1, has_climb: true },
    ],
  }
}
