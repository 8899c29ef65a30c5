import ./geometry { Patch }
import ./helpers { patch }
import ./jobs
import ./tracing

// The photo is all one gray, so only the numbered pictures can tell its pixels apart. Two pixels in
// a column have numbers with the same low byte, and 256 rows apart, the same two low bytes.
fn passes_on_flat_photo(recipe: [u8]) -> Bool {
  winners = Winners(jobs.parse("repair 0,0 2x1 from 2,0\nrepair 2,0 2x1 from 9,1", 256, 300))
  passes(recipe, List.filled(256 * 300, u8(7)), winners, tracing.trace(winners).repairable)
}

fn saved(patches: [Patch]) -> List<u8> { Legacy.save(256, 300, patches) }

const borrower = patch(0, 0, 2, 1, from: (2, 0))
const lender = patch(2, 0, 2, 1, from: (9, 1))

test "the right recipe passes" { expect passes_on_flat_photo(saved([lender, borrower])) }

test "a wrong order, a missing patch or an extra one is caught" {
  expect not passes_on_flat_photo(saved([borrower, lender]))
  expect not passes_on_flat_photo(saved([lender]))
  expect not passes_on_flat_photo(saved([lender, borrower, patch(50, 50, 1, 1, from: (9, 1))]))
}

test "a wrong source is caught, whichever byte of its number differs" {
  wrong = patch(2, 0, 2, 1, from: each((10, 1), (9, 2), (9, 257)))
  expect not passes_on_flat_photo(saved([wrong, borrower]))
}

test "so is one that differs only in the fourth byte, in a full-size scan" {
  winners = Winners(jobs.parse("repair 0,0 1x1 from 1,0", 4096, 4097))
  photo = List.filled(4096 * 4097, u8(7))
  for y in [0, 4096] {
    recipe = Legacy.save(4096, 4097, [patch(0, 0, 1, 1, from: (1, y))])
    expect passes(recipe, photo, winners, [Point { x: 0, y: 0 }]) == (y == 0)
  }
}

test "a recipe that the old replay refuses doesn't pass" {
  expect not passes_on_flat_photo(saved([lender, borrower])[..30])
}
