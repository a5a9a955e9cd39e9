// How big a change is, so that a tour with a budget can put the biggest first.
import ./changes { Change, Shift }

// A share is `moved / from`. It's kept as a fraction, so that shares are compared exactly.
pub type NewsSize = share(moved: i128, from: i128) | biggest

pub fn of(change: Change) -> NewsSize {
  :altered(alteration) = change else return :biggest
  if alteration.renamed_from is not none { return :biggest }

  var greatest: NewsSize = :share(0, 1)
  for _, shift in alteration.values {
    size = of_shift(shift)
    if size.exceeds(greatest) { greatest = size }
  }

  greatest
}

fn of_shift(shift: Shift) -> NewsSize {
  (some(from), some(to)) = (shift.from, shift.to) else return :biggest
  (before, after) = (i128(from.number.units), i128(to.number.units))
  if before == 0 { :biggest } else { :share((after - before).abs(), before.abs()) }
}

// An amount has at most 18 digits, so the products fit.
pub fn NewsSize.exceeds(self, other: NewsSize) -> Bool {
  match (self, other) {
    (_, :biggest) => false
    (:biggest, :share(_, _)) => true
    (:share(moved, from), :share(other_moved, other_from)) =>
      moved * other_from > other_moved * from
  }
}
