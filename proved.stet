// This file is only here for the prover, and the package's users can't import it.
import ./gradualmap { Bookmark, GradualMap }

pub data Refused {}

// Most of `scan`'s claims are only proved for the closures that something passes it. This one may
// fail at any key.
pub fn scan_until(edit map: GradualMap, edit bookmark: Bookmark, limit: Size, refused: [u8]) {
  map.scan(edit bookmark, limit, (key, _) => {
    if key == refused { fail Refused {} }
  })
}

// The same goes for `read_snapshot`.
pub fn read_until(edit map: GradualMap, limit: Size, refused: [u8]) {
  map.read_snapshot(limit, (key, _) => {
    if key == refused { fail Refused {} }
  })
}
