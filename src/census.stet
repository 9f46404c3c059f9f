// Takes in the input a batch of pieces at a time, and finds every table's class and renaming.
//
// All the cores look up a batch's tables in the catalog, which they only read. The few strangers
// that it doesn't have yet are then admitted in the input's order. So the result is the same as if
// the tables had come one by one.
part findings, intake, medium_classes

import cores
import cpu/simd512
import ./buckets { is_rising }
import ./catalog { Catalog, Founders, Tier, class_id }
import ./classes { Class, Member, is_valid_class, times_listed }
import ./input { Input, indexes }
import ./ledger as ledgers {
  Ledger, Representative, fits, keeps, renames_placed, times_seated, waiting,
}
import ./listing { Listing }
import ./medium { Medium }
import ./medium_coloring { Study }
import ./medium_search { MediumClass }
import ./pieces { Piece, Source }
import ./roster { Seat }
import ./sheets { Sheet }
import ./small { Small }
import ./small_coloring { SmallColoring }
import ./small_search
import ./tables { Element, Table }

// `comparisons` is how many times a table was compared with a representative.
pub type Census {
  pub readonly catalog: Catalog,
  pub readonly listing: Listing,
  pub readonly comparisons: Int,
}

pub fn Census.of(take source: Source) -> Census {
  var intake = Intake.new()
  while take source.next_batch(input => look_up(intake.ledger.catalog, input)) is some(batch) {
    intake.admit(batch)
  }

  (ledger, comparisons) = intake.finish()
  (catalog, roster) = ledger.into_parts()
  listing = Listing.of(roster, catalog.size(), id => catalog.number_of(id))
  Census { catalog, listing, comparisons }
}
