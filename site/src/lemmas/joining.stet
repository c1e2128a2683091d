part of joining

// Joined files come to the same as one file with all of their rows, in any order. A file is refused
// if it would give a home the same time twice.
pub proof fn joins_as_if_pasted(files: [Frozen<Fleet>], pasted: [Row], names: List<Text>) {
  require files.size > 1
  require every row: Row { pasted.count_of(row) == files.sum(it => it.count_of(row)) }
  require pasted.all_distinct(it => (it.home, it.timed.day, it.timed.slot))
  claim if join(files) returns whole and Fleet.of(names, pasted) returns one {
    has_same_figures(whole.value, one)
  }

  if join(files) returns whole and rows_of(files) returns rows {
    same_fleet(pasted, names, rows, whole.names())
  }
}

pub proof fn order_of_files_changes_nothing(files: [Frozen<Fleet>], shuffled: [Frozen<Fleet>]) {
  require is_permutation(files, shuffled)
  claim if rows_of(files) returns rows
      and rows.all_distinct(it => (it.home, it.timed.day, it.timed.slot))
      and join(files) returns first
      and join(shuffled) returns second {
    has_same_figures(first.value, second.value)
  }

  // In either order, the files come to the same as these rows pasted together.
  if files.size > 1
      and join(files) returns first
      and rows_of(files) returns rows
      and rows.all_distinct(it => (it.home, it.timed.day, it.timed.slot)) {
    joins_as_if_pasted(shuffled, rows, first.names())
  }
}

proof fn same_fleet(rows: [Row], names: List<Text>, shuffled: [Row], other_names: List<Text>) {
  require is_permutation(rows, shuffled)
  require rows.all_distinct(it => (it.home, it.timed.day, it.timed.slot))
  claim if Fleet.of(names, rows) returns first and Fleet.of(other_names, shuffled) returns second {
    has_same_figures(second, first)
  }

  order_changes_nothing(rows, shuffled)
  permutation_size(rows, shuffled)
  permutation_map(rows, shuffled, it => it.timed.day)
  permutation_has_same_items(rows.map(it => it.timed.day), shuffled.map(it => it.timed.day))
}

// All but the files' names.
spec fn has_same_figures(a: Fleet, b: Fleet) -> Bool {
  identical(a.installers, b.installers)
    and identical(a.logs, b.logs)
    and identical(a.stretches, b.stretches)
    and identical(without_names(a.source), without_names(b.source))
}

spec fn without_names(source: Source) -> Opened? {
  if source is :files(opened) { Opened { ..opened, names: [] } } else { none }
}
