import ./fraction { Fraction }
import ./share { Share }

// One share, written in each of the usual ways. None is rounded, and none is a colon form, which
// wouldn't say what it compares.
pub data Forms {
  fraction: Text,       // 1/5
  decimal: Text?,       // 0.2, or none if it would never end
  percent: Text,        // 20%
  basis_points: Text,   // 2000 basis points
  part_to_whole: Text,  // 1 in 5
  part_to_part: Text,   // 1 to 4
  odds: Text,           // 4 to 1 against
}

pub fn Forms.of(share: Share) -> Forms {
  basis_points = share.percentage().basis_points()
  noun = if basis_points == Fraction(1) { "basis point" } else { "basis points" }
  odds = share.odds()
  Forms {
    fraction: "{share.fraction}",
    decimal: share.fraction.to_decimal(),
    percent: "{share.percentage()}",
    basis_points: "{basis_points.to_plain()} {noun}",
    part_to_whole: "{share}",
    part_to_part: "{odds.in_favor()} to {odds.against()}",
    odds: "{odds}",
  }
}
