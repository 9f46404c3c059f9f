import random
import ./samples { cyclic_group, klein_group, least_relabeling, rings, shuffled, weighted_mean }

// Returns the positions in each class, once it has checked every renaming.
fn checked_classes(all: [Table]) -> List<List<Int>> {
  classify(all).classes.map(class => {
    expect class.members[0].position == class.representative
    for member in class.members {
      expect samples.slow_is_renaming(
        all[member.position],
        member.renaming,
        all[class.representative],
      )
    }

    class.members.map(member => member.position)
  })
}

fn slow_classes(all: [Table]) -> List<List<Int>> {
  List.filled_by(all.size, i => i).group_by(i => least_relabeling(all[i])).values()
}

test "the classes are those found by trying every renaming" (seed: u32) {
  var rng = random.new(seed)
  all = List.filled_by(rng.below(12), _ => {
    order = rng.between(1, 4)
    samples.any_table(edit rng, order)
  })

  expect checked_classes(all) == slow_classes(all)
}

// The counts of classes are from OEIS A001329.
test "every table of up to three elements" {
  (order, class_count) = each((1, 1), (2, 10), (3, 3330))
  all = samples.all_tables(order)
  found = checked_classes(all)
  expect found.size == class_count and found == slow_classes(all)
}

// The count of graphs is from OEIS A000088.
test "every graph on five points" {
  all = List.filled_by(1 << 10, edges => {
    samples.graph(
      5,
      (x, y) => x != y and edges >> (max(x, y) * (max(x, y) - 1) / 2 + min(x, y)) & 1 == 1,
    )
  })

  expect checked_classes(all).size == 34
}

test "structures that share a fingerprint stay apart, in the order that they appear" {
  var rng = random.new(each(0..10))
  kinds = [rings([5, 5]), weighted_mean(11, 7), rings([10]), weighted_mean(11, 8)]
  all = [0, 1, 2, 2, 3, 0, 3, 1].map(kind => shuffled(edit rng, kinds[kind]))
  expect checked_classes(all) == [[0, 5], [1, 7], [2, 3], [4, 6]]
  fingerprints = classify(all).classes.map(class => class.fingerprint)
  expect fingerprints[0] == fingerprints[2] and fingerprints[1] == fingerprints[3]
}

test "a table is only compared with those that have its fingerprint" {
  expect classify([cyclic_group(4), klein_group(), cyclic_group(3)]).comparisons == 0
  expect classify([cyclic_group(4), klein_group(), klein_group(), cyclic_group(4)]).comparisons == 2
}

test "no tables make no classes" { expect classify([]).classes.is_empty() }
