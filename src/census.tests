import random
import system { FakeDisk }
import ./pieces { Sizes }
import ./samples { cubic_semigroup, padded, rings, shuffled, table_text, with_rings }
import ./steps { fingerprint_of }
import ./tables { Renaming }

with Fs, Disk, FileInfo, FileControl = FakeDisk.new()

data Found {
  classes: List<List<Int>>,
  fingerprints: List<u64>,
  names: List<Renaming>,
  comparisons: Int,
}

fn census_of(texts: [Text], sizes: Sizes) -> Census {
  Fs.files["in"] = texts.join("\n").into_bytes()
  var source = Source.open("in", sizes)
  Census.of(edit source)
}

fn take_census(all: [Table], sizes: Sizes) -> Found {
  found_in(census_of(all.map(table => table_text(table)), sizes), all)
}

// Also checks every renaming.
fn found_in(census: Census, all: [Table]) -> Found {
  var found = Found { classes: [], fingerprints: [], names: [], comparisons: census.comparisons }
  for i, run in census.listing.runs {
    (representative, fingerprint) = census.catalog.describe(run.class)
    members = census.listing.members(i, i + 1)
    if run.class_size > 0 {
      expect representative == all[members[0].position]
      found.classes.push([])
      found.fingerprints.push(fingerprint)
    }

    for member in members {
      order = census.catalog.order(run.class)
      names = List.filled_by(order, x => u16(census.listing.roster.name(member, order, x)))
      expect samples.slow_is_renaming(all[member.position], names, representative)
      found.classes[found.classes.size - 1].push(member.position)
      found.names.push(names)
    }
  }

  found
}

fn general_classes(all: [Table]) -> List<List<Int>> {
  classes.classify(all).classes.map(class => class.members.map(member => member.position))
}

test "the classes are the general code's, and batches change nothing" (seed: u32) {
  set_time_limit(120s)
  var rng = random.new(seed)
  kinds = List.filled_by(rng.between(1, 5), _ => {
    order = rng.between(1, 12)
    samples.any_table(edit rng, order)
  })

  all = List.filled_by(rng.below(12), _ => {
    kind = rng.below(kinds.size)
    shuffled(edit rng, kinds[kind])
  })

  found = take_census(all, Sizes {})
  expect found.classes == general_classes(all)
  piece = rng.between(10, 200)
  expect take_census(all, Sizes { piece, most_pieces_in_batch: rng.between(1, 3) }) == found
}

test "names change nothing that's found, and each table keeps its own heading" (seed: u32) {
  set_time_limit(120s)
  var rng = random.new(seed)
  kinds = List.filled_by(rng.between(1, 4), _ => {
    order = rng.between(1, 12)
    samples.any_table(edit rng, order)
  })

  all = (kinds + kinds + kinds).map(table => shuffled(edit rng, table))
  texts = all.map(table => {
    if rng.below(3) == 0 { return table_text(table) }
    names = samples.random_names(edit rng, table.order)
    samples.headed_text(edit rng, "T", names, table)
  })

  piece = rng.between(10, 2000)
  census = census_of(texts, Sizes { piece, most_pieces_in_batch: rng.between(1, 3) })
  expect found_in(census, all) == take_census(all, Sizes {})
  for position, text in texts {
    first = text.bytes.cut('\n').0
    expect census.headings.line(position) == if first.has('|') { some(first) } else { none }
  }
}

// The counts of classes are from OEIS A001329.
test "every table of up to three elements" {
  (order, class_count) = each((1, 1), (2, 10), (3, 3330))
  all = samples.all_tables(order)
  found = take_census(all, Sizes { piece: 4000 })
  expect found.classes.size == class_count and found.classes == general_classes(all)
  expect found.comparisons == all.size - class_count
}

test "structures that share a fingerprint stay apart, in the order that they appear" {
  var rng = random.new(each(0..2))
  kinds = [rings([5, 5]), rings([30, 35]), rings([10]), rings([65])]
  all = [0, 1, 2, 2, 3, 0, 3, 1].map(kind => shuffled(edit rng, kinds[kind]))
  found = take_census(all, Sizes { piece: each(100, 10_000), most_pieces_in_batch: 1 })
  expect found.classes == [[0, 5], [1, 7], [2, 3], [4, 6]]
  expect found.fingerprints[..2] == found.fingerprints[2..]

  // Each order takes 4, except that one failed search of a large table pays for signatures, which
  // save it another.
  expect found.comparisons == 7
}

// Each table is a graph's semigroup, which may have idle elements or lone edges added.
test "many structures with one fingerprint aren't each compared with all the others" {
  set_time_limit(120s)
  (count, points, idle, lone_edges) =
    each((60, 20, 0, 0), (60, 64, 0, 0), (30, 20, 22, 0), (30, 20, 50, 0), (30, 20, 0, 15))
  var rng = random.new(1)
  all = List.filled_by(count, _ => {
    semigroup = cubic_semigroup(edit rng, points)
    if lone_edges > 0 { with_rings(semigroup, lone_edges, 2) } else { padded(semigroup, idle) }
  })

  found = take_census(all, Sizes {})
  expect found.classes.size == all.size and Set.of(found.fingerprints).size == 1
  expect found.comparisons <= 3 * all.size
}

test "tables that their fingerprint has no room for are classified like any others" (seed: u32) {
  set_time_limit(120s)
  var rng = random.new(seed)
  kinds = List.filled_by(rng.between(6, 16), _ => {
    order = rng.between(7, 12)
    if order < 10 { samples.any_table(edit rng, order) } else { cubic_semigroup(edit rng, 10) }
  })

  var all = (kinds + kinds).map(table => shuffled(edit rng, table))
  rng.shuffle(edit all)
  found = take_census(all, Sizes {})
  expect found.classes == general_classes(all)
  expect found.fingerprints == found.classes.map(class => fingerprint_of(all[class[0]]))
  piece = rng.between(100, 2000)
  expect take_census(all, Sizes { piece, most_pieces_in_batch: rng.between(1, 3) }) == found
}

test "each class has the fingerprint of its own tables, whatever their size" {
  var rng = random.new(1)
  kinds = [65, 9, 8, 64, 66, 3, 9].map(order => samples.random_table(edit rng, order))
  all = (kinds + kinds).map(table => shuffled(edit rng, table))
  found = take_census(all, Sizes { piece: each(100, 100_000), most_pieces_in_batch: 1 })
  expect found.fingerprints == kinds.map(table => fingerprint_of(table))
}
