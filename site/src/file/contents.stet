// Reads a file's rows, or says why it's refused.
import csv

import ../rules/rows { Row }
import ./cells { Cells, Column, Dialect }
import ./clashes { EarlierFile, Register, quoted }
import ./lines { Line, Lines }

pub const most_readings = 500_000
const most_listed = 10

// Each fault names its column.
pub data BadLine { key number: Int, faults: List<Text> }

pub data Refusal { reason: Text, lines: List<BadLine> = [] }

// `positions` says where each of the twelve columns is among the `names`.
data Header { dialect: Dialect, names: List<Text>, positions: List<Size> }

// It gives this file's rows alone, but they have to fit in with the `earlier` files'.
pub fn read_rows(
  bytes: [u8],
  earlier: [EarlierFile] = [],
  limit: Int = most_readings,
) -> List<Row> {
  claim if succeeds { 1 <= result.size <= limit - earlier.sum(it => it.rows.size) }

  dialect = Dialect.all.max_by(it => header_fit(bytes, it)) else panic("there are two")
  var lines = Lines(bytes, dialect)
  header = read_header(edit lines, dialect)

  var register = Register(earlier), rows = List<Row>(), bad = List<BadLine>()
  var count = earlier.sum(it => it.rows.size)
  while bad.size < most_listed and lines.next() is some(line) {
    count += 1
    if count > limit {
      fault = "It makes {count.with_commas()} readings, but {register.may_have(limit)}."
      bad.push(BadLine { number: lines.number(), faults: [fault] })
      fail listing(bad, "It has too many readings.")
    }

    match read_line(lines, line, header, edit register) {
      :row(row) => rows.push(row)
      :faults(faults) => bad.push(BadLine { number: lines.number(), faults })
    }
  }

  if not bad.is_empty() {
    fail listing(bad, "It has {bad.size.with_noun("bad line", "bad lines")}.")
  }

  if rows.is_empty() { fail Refusal { reason: "It has a header, but no readings." } }
  rows
}

// Reading stops once the list is full, so a full one says that in place of any other reason.
fn listing(bad: [BadLine], reason: Str) -> Refusal {
  is_full = bad.size == most_listed
  Refusal {
    reason: if is_full { "These are its first ten bad lines." } else { reason },
    lines: bad,
  }
}

// How many of the header's cells make sense in this dialect. Only the header shows the dialect, and
// counting separators won't do, since its other columns may have either in them.
fn header_fit(bytes: [u8], dialect: Dialect) -> Int {
  var lines = Lines(bytes, dialect)
  match lines.next() {
    some(:whole) => Column.all.count(column => names_in(lines).any(it => it == column.name))

    // A broken line has no names to look at, so the cells before the broken one are counted. The
    // dialect that gets furthest then wins, and the refusal names the column that's really broken.
    some(:broken(cells_before, _)) => cells_before
    none => 0
  }
}

fn names_in(lines: Lines) -> List<Text> {
  List.filled_by(lines.cell_count(), i => Text(lines.cell(i)))
}

fn read_header(edit lines: Lines, dialect: Dialect) -> Header {
  line = lines.next() else fail Refusal { reason: "It's empty, with no header and no readings." }
  var faults = List<Text>(), names = List<Text>(), positions = List<Size>()
  if line is :broken(cell, kind) {
    faults.push(breakage(names, cell, kind))
  } else {
    names = names_in(lines)
    for column in Column.all {
      if names.find_where(it => it == column.name) is some(position) {
        positions.push(position)
      } else {
        faults.push("The column {column.name} is missing.")
      }

      if names.count(it => it == column.name) > 1 {
        faults.push("The column {column.name} is named more than once.")
      }
    }
  }

  if faults.is_empty() { return Header { dialect, names, positions } }
  fail Refusal {
    reason: "Its header has to name each of the twelve columns once.",
    lines: [BadLine { number: lines.number(), faults }],
  }
}

type Outcome = row(Row) | faults(List<Text>)

fn read_line(lines: Lines, line: Line, header: Header, edit register: Register) -> Outcome {
  if line is :broken(cell, kind) { return :faults([breakage(header.names, cell, kind)]) }
  if lines.cell_count() != header.names.size {
    return :faults([misfit(header.names, lines.cell_count())])
  }

  texts = header.positions.map(it => lines.cell(it))
  cells = Cells.read(texts, header.dialect)
  clashes = register.enter(lines.number(), cells)
  if clashes.is_empty() and cells.row() is some(row) { return :row(row) }

  bad_columns = Column.all.filter(it => cells.is_bad(it))
  :faults(bad_columns.map(it => bad_cell(it, texts[Int(it)], header.dialect)) + clashes)
}

fn bad_cell(column: Column, cell: Str, dialect: Dialect) -> Text {
  has_other_mark = Dialect.all.any(it => it != dialect and cell.bytes.has(it.decimal_mark))
  hint = if column is :outdoor | :water and has_other_mark {
    " This file has {dialect.label}."
  } else {
    ""
  }

  "{column.name} is {quoted(cell)}, but must be {column.must_be}.{hint}"
}

fn breakage(names: [Text], cell: Size, kind: csv.ErrorKind) -> Text {
  if kind == :invalid_utf8 {
    return "{name_at(names, cell)} isn't UTF-8 text. Save the file as UTF-8."
  }

  "{name_at(names, cell)} can't be read, since {kind.message()}."
}

// A cell too many or too few may have moved the others into the wrong columns.
fn misfit(names: [Text], cell_count: Size) -> Text {
  counts = "The line has {cell_count.with_noun("cell", "cells")}, but the header has {names.size}."
  if cell_count < names.size { return "{name_at(names, cell_count)} is missing. {counts}" }
  "{name_at(names, names.size)} has no heading. {counts}"
}

fn name_at(names: [Text], position: Size) -> Text {
  if names.get(position) is some(name) and Column.from_name(name) is not none { return name }
  "Column {position + 1}"
}
