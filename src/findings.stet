// Looks up a piece's tables among the classes so far. All the cores do this at once.
part of census

type SmallStranger { table: Small, coloring: SmallColoring }
  claim is_coloring_of(@table, @coloring)

data MediumStranger { table: Medium, fingerprint: u64 }

// What the catalog has to say about a piece's tables, when its classes have these founders and
// `known` of them are small. Each table is either placed on the sheet, or else is in one of the
// lists, with its index.
type Findings {
  tables: ProofOnly<List<Table>>,
  founders: ProofOnly<Founders>,
  known: Size,
  sheet: Sheet,
  headings: Headings,
  comparisons: Int,
  small: List<(Int, SmallStranger)>,
  medium: List<(Int, MediumStranger)>,
  large: List<(Int, Table)>,
}
  claim renames_placed(@tables, @sheet.links, @sheet.renamings, @founders)
  claim every index: Int {
    waiting(@sheet.renamings, index)
      == indexes(@small).count_of(index)
        + indexes(@medium).count_of(index)
        + indexes(@large).count_of(index)
  }
  claim every entry in @small { @tables.get(entry.0) == entry.1.table.table() }
  claim every entry in @small { is_apart_from(entry.1.table.table(), @founders, 0, @known) }
  claim every entry in @medium { @tables.get(entry.0) == entry.1.table.table() }
  claim every entry in @large { @tables.get(entry.0) == entry.1 }
  claim is_rising(indexes(@small)) and is_rising(indexes(@medium)) and is_rising(indexes(@large))

fn look_up(catalog: Catalog, input: Input) -> Findings {
  claim result.tables == input.tables and result.sheet.lines == input.lines
  claim result.headings.all == input.headings.all
  claim identical(result.founders, catalog.founders)

  var sheet = Sheet.new(input.lines), comparisons = 0
  small_strangers = look_up_small(catalog, input, edit sheet, edit comparisons)
  medium_strangers = look_up_medium(catalog, input, edit sheet, edit comparisons)
  Findings {
    tables: input.tables,
    founders: catalog.founders,
    known: catalog.small.classes.size,
    sheet,
    headings: input.headings,
    comparisons,
    small: small_strangers,
    medium: medium_strangers,
    large: input.large,
  }
}

// Whether each of the tables that were `tried` is now placed, or else is among the strangers.
spec fn has_tried(sheet: Sheet, before: Sheet, tried: [Int], strangers: [Int]) -> Bool {
  sheet.lines == before.lines
    and is_rising(strangers)
    and (every index in strangers { index <= (tried.last() else -1) })
    and every index: Int {
      waiting(sheet.renamings, index)
        == waiting(before.renamings, index) - tried.count_of(index) + strangers.count_of(index)
    }
}

// How many tables ahead to start fetching a class.
const lookahead = 8

// Places the tables that the catalog has a class for, and returns the others.
simd fn look_up_small(
  catalog: Catalog,
  input: Input,
  edit sheet: Sheet,
  edit comparisons: Int,
) -> List<(Int, SmallStranger)> {
  proved require renames_placed(input.tables, sheet.links, sheet.renamings, catalog.founders)
  proved require every index in input.small_indexes { waiting(sheet.renamings, index) == 1 }
  claim renames_placed(input.tables, sheet.links, sheet.renamings, catalog.founders)
  claim has_tried(sheet, old sheet, input.small_indexes, indexes(result))
  claim every entry in result { input.tables.get(entry.0) == entry.1.table.table() }
  claim every entry in result {
    is_apart_from(entry.1.table.table(), catalog.founders, 0, catalog.small.classes.size)
  }

  simd512.enable()
  shelf = catalog.small
  colorings = small_coloring.color_all(input.small)
  var strangers = List<(Int, SmallStranger)>(), count = 0
  for i, table in input.small {
    invariant has_tried(sheet, old sheet, input.small_indexes[..i], indexes(strangers))

    if colorings.get(i + 2 * lookahead) is some(later) { shelf.prefetch_slot(later.fingerprint) }
    if colorings.get(i + lookahead) is some(later) { shelf.prefetch_class(later.fingerprint) }
    coloring = colorings[i]
    index = input.small_indexes[i]
    spec (sheet_before, strangers_before) = (sheet, strangers)
    if catalog.find_small(table, coloring, 0, edit count) is some((id, names)) {
      sheet.place_packed(index, id, names, table.order)
    } else {
      strangers.push((index, SmallStranger { table, coloring }))
    }

    proof tries_one_more(
      sheet,
      sheet_before,
      old sheet,
      input.small_indexes,
      i,
      indexes(strangers),
      indexes(strangers_before),
    )
  }

  comparisons += count
  strangers
}

proof fn tries_one_more(
  sheet: Sheet,
  before: Sheet,
  start: Sheet,
  all: [Int],
  i: Int,
  strangers: [Int],
  strangers_before: [Int],
) {
  require 0 <= i < all.size, is_rising(all), has_tried(before, start, all[..i], strangers_before)
  require all[i] >= 0, waiting(start.renamings, all[i]) == 1, sheet.lines == before.lines
  require (strangers == strangers_before + [all[i]] and sheet.renamings == before.renamings)
    or (strangers == strangers_before
      and waiting(sheet.renamings, all[i]) == 0
      and every index: Int {
        index == all[i] or waiting(sheet.renamings, index) == waiting(before.renamings, index)
      })

  claim has_tried(sheet, start, all[..i + 1], strangers)
}

fn look_up_medium(
  catalog: Catalog,
  input: Input,
  edit sheet: Sheet,
  edit comparisons: Int,
) -> List<(Int, MediumStranger)> {
  proved require renames_placed(input.tables, sheet.links, sheet.renamings, catalog.founders)
  proved require every entry in input.medium { waiting(sheet.renamings, entry.0) == 1 }
  claim renames_placed(input.tables, sheet.links, sheet.renamings, catalog.founders)
  claim has_tried(sheet, old sheet, indexes(input.medium), indexes(result))
  claim every entry in result { input.tables.get(entry.0) == entry.1.table.table() }

  if input.medium.is_empty() { return [] }
  var strangers = List<(Int, MediumStranger)>(), study = Study.new()
  for i, (index, table) in input.medium {
    study.color(table)
    spec (sheet_before, strangers_before) = (sheet, strangers)
    if catalog.find_medium(table, study, edit comparisons) is some((id, names)) {
      prove names[..table.order].map(name => Element(name)) == medium.renaming(names, table.order)
      sheet.place_bytes(index, id, names[..table.order])
    } else {
      strangers.push((index, MediumStranger { table, fingerprint: study.fingerprint }))
    }

    proof tries_one_more(
      sheet,
      sheet_before,
      old sheet,
      indexes(input.medium),
      i,
      indexes(strangers),
      indexes(strangers_before),
    )
  }

  strangers
}
