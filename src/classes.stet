// The general way to sort tables into classes, which takes any order. Only tables with the same
// fingerprint are ever compared, and of those, only the ones that a sieve can't tell apart.
import parallel
import ./buckets
import ./coloring { Coloring }
import ./search { Goal }
import ./signatures { Sieve }
import ./spec/lists { is_rising }
import ./tables { Renaming, Table, turns_into }

// A table that has been matched with a class's representative, and the renaming that turns it into
// that. Tables are named by their positions in the list that was classified.
pub data Match { position: Int, renaming: Renaming }

// The members are in the input's order, and the first is the representative.
pub data Class { representative: Int, fingerprint: u64, members: List<Match> }

// `comparisons` is how many times a table was compared with a representative.
pub data Classification { classes: List<Class>, comparisons: Int }

// The representative is the first member, and every member has a renaming into it.
pub spec fn is_valid_class(all: [Table], class: Class) -> Bool {
  0 <= class.representative
    and class.members.first()?.position == class.representative
    and every member in class.members {
      class.representative <= member.position < all.size
        and turns_into(all[member.position], member.renaming, all[class.representative])
    }
}

pub spec fn times_listed(classes: [Class], wanted: Int) -> Int {
  classes.sum(class => class.members.count(member => member.position == wanted))
}

// Returns the classes in the order of their representatives.
pub fn classify(all: [Table]) -> Classification {
  claim every class in result.classes { is_valid_class(all, class) }

  // No table is lost, or listed twice.
  claim every wanted in 0..all.size { times_listed(result.classes, wanted) == 1 }

  colorings = parallel.map(all, table => Coloring.of(table))
  by_fingerprint = buckets.group(colorings.map(coloring => coloring.hash))
  parts = parallel.map(by_fingerprint, bucket => classify_bucket(all, colorings, bucket))

  var classes = List<Class>(), comparisons = 0
  for done, part in take parts {
    invariant every wanted in 0..all.size {
      times_listed(classes, wanted) == buckets.times_grouped(by_fingerprint[..done], wanted)
    }

    comparisons += part.comparisons
    classes.append(part.classes)
  }

  classes.sort_by(class => class.representative)
  Classification { classes, comparisons }
}

fn classify_bucket(all: [Table], colorings: [Coloring], bucket: [Int]) -> Classification {
  proved require is_rising(bucket)
  claim every class in result.classes { is_valid_class(all, class) }
  claim every wanted in 0..all.size {
    times_listed(result.classes, wanted) == bucket.count(position => position == wanted)
  }

  // goals[i] is what the search has learned about the representative of classes[i].
  var classes = List<Class>(), goals = List<Goal>(), comparisons = 0
  var sieve = Sieve.new(colorings, bucket), effort = 0
  for done, position in bucket {
    invariant every class in classes { is_valid_class(all, class) }
    invariant every class in classes { done > 0 and class.representative <= bucket[done - 1] }
    invariant every wanted in 0..all.size {
      times_listed(classes, wanted) == bucket[..done].count(earlier => earlier == wanted)
    }

    // Nearly every bucket has just one class, and so nothing for a sieve to tell apart.
    if classes.size > 1 { sieve.sharpen(all, colorings, bucket, effort) }
    table = all[position]
    coloring = colorings[position]
    var is_placed = false
    for i in sieve.candidates(done) {
      comparisons += 1
      representative = all[classes[i].representative]
      found = if sieve.guess_renaming(done, i) is some(guess)
          and tables.is_renaming(table, guess, representative) {
        some(guess)
      } else {
        search.find_renaming(table, coloring, representative, edit goals[i], edit effort)
      }

      renaming = found else continue
      classes[i].members.push(Match { position, renaming })
      is_placed = true
      break
    }

    if not is_placed {
      itself = Match { position, renaming: tables.identity(table.order) }
      classes.push(Class {
        representative: position,
        fingerprint: coloring.hash,
        members: [itself],
      })

      goals.push(Goal.new(coloring))
      sieve.add_class(done)
    }
  }

  Classification { classes, comparisons }
}
