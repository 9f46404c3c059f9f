// Sorts a batch's medium strangers into new classes, as classes.stet does for any order.
part of census

// Some new classes, which name their members by their places in a queue. `crowded_out` has the
// places of the tables that would have started a class, if their fingerprint had had room.
data NewClasses {
  classes: List<Class> = [],
  representatives: List<Representative> = [],
  crowded_out: List<Int> = [],
  comparisons: Int = 0,
}

spec fn NewClasses.are_valid(self, queue: [Table]) -> Bool {
  @representatives.size == @classes.size and every i, class in @classes {
    is_valid_class(queue, class) and @representatives[i].table() == queue[class.representative]
  }
}

spec fn NewClasses.times_met(self, wanted: Int) -> Int {
  times_listed(@classes, wanted) + @crowded_out.count_of(wanted)
}

// Planning a class takes a while, so the buckets are shared among the cores.
fn classify_medium(catalog: Catalog, queue: [MediumStranger]) -> NewClasses {
  claim result.are_valid(tables_of(queue))
  claim every wanted in 0..queue.size { result.times_met(wanted) == 1 }

  by_fingerprint = buckets.group(queue.map(stranger => stranger.fingerprint))
  parts = cores.map(by_fingerprint, bucket => {
    classify_bucket(queue, bucket, catalog.medium_room(queue[bucket[0]].fingerprint))
  })

  var found = NewClasses {}
  for done, part in take parts {
    invariant every wanted in 0..queue.size {
      found.times_met(wanted) == buckets.times_grouped(by_fingerprint[..done], wanted)
    }

    found.comparisons += part.comparisons
    found.crowded_out.extend(part.crowded_out)
    found.classes.append(take part.classes)
    found.representatives.append(take part.representatives)
  }

  found
}

fn classify_bucket(queue: [MediumStranger], bucket: [Int], room: Int) -> NewClasses {
  require bucket.is_sorted()
  claim result.are_valid(tables_of(queue))
  claim every wanted in 0..queue.size {
    result.times_met(wanted) == bucket.count(position => position == wanted)
  }

  var classes = List<Class>(), goals = List<MediumClass>(), comparisons = 0, study = Study.new()
  var crowded_out = List<Int>(), room_left = room
  for done, position in bucket {
    invariant goals.size == classes.size
    invariant every i, class in classes {
      is_valid_class(tables_of(queue), class)
        and goals[i].table() == tables_of(queue)[class.representative]
    }

    invariant every class in classes { done > 0 and class.representative <= bucket[done - 1] }
    invariant every wanted in 0..queue.size {
      times_listed(classes, wanted) + crowded_out.count_of(wanted)
        == bucket[..done].count(earlier => earlier == wanted)
    }

    table = queue[position].table
    study.color(table)
    if first_match(goals, table, study, edit comparisons) is some((i, renaming)) {
      classes[i].members.push(Match { position, renaming })
    } else if room_left <= 0 {
      crowded_out.push(position)
    } else {
      itself = Match { position, renaming: tables.identity(table.order) }
      classes.push(Class {
        representative: position,
        fingerprint: study.fingerprint,
        members: [itself],
      })

      goal = MediumClass.new(table, study)
      room_left -= goal.share
      goals.push(goal)
    }
  }

  var representatives = List<Representative>()
  for goal in take goals { representatives.push(:medium(goal)) }
  NewClasses { classes, representatives, crowded_out, comparisons }
}

fn first_match(
  goals: [MediumClass],
  table: Medium,
  study: Study,
  edit comparisons: Int,
) -> (Int, tables.Renaming)? {
  claim if result is some((i, names)) {
    0 <= i < goals.size and turns_into(table.table(), names, goals[i].table())
  }

  for i, goal in goals {
    comparisons += 1
    names = goal.find_renaming(table, study) else continue
    renaming = names[..table.order].map(name => Element(name))
    return (i, renaming)
  }

  none
}
