// Splits a file into numbered lines of cells, and goes on past a line that's broken.
import csv
import unicode

import ./cells { Dialect }

// A broken line has the position of the cell that broke it.
pub type Line = whole | broken(cell: Size, kind: csv.ErrorKind)

pub unique type Lines { rest: [u8], separator: csv.Separator, reader: csv.LineReader }

pub fn Lines.new(bytes: [u8], dialect: Dialect) -> Lines {
  var reader = csv.line_reader(dialect.separator)

  // A quote that's never closed then spoils only its own line.
  reader.reread_after_error = true
  reader.max_row_bytes = max(reader.max_row_bytes, bytes.size + 1)
  Lines { rest: bytes, separator: dialect.separator, reader }
}

// Blank lines are skipped. A spreadsheet saves one as a row of empty cells.
pub fn Lines.next(edit self) -> Line? {
  loop {
    match try @step() {
      :need_input => {}
      :row => if @reader.row.any(cell => not unicode.trim(cell).is_empty()) { return :whole }
      :invalid(kind) => return :broken(broken_cell(@reader.raw_lines(), @separator), kind)
    }
  }
}

// As an editor counts them, with the blank lines and the breaks in quoted cells.
pub fn Lines.number(self) -> Int { @reader.line }

pub fn Lines.cell_count(self) -> Size { @reader.row.size }

pub fn Lines.cell(self, position: Size) -> Str { unicode.trim(@reader.row[position]) }

fn Lines.step(edit self) -> csv.LineResult? {
  if @reader.reread_next() is some(step) { return step }
  if @rest.is_empty() {
    return if @reader.is_mid_row() { @reader.end() } else { none }
  }

  end = (@rest.find('\n') else (@rest.size - 1)) + 1
  line = @rest[..end]
  @rest = @rest[end..]
  @reader.add_line(line)
}

// The reader only says that a line is broken, so this tries its cells one at a time.
fn broken_cell(line: [u8], separator: csv.Separator) -> Size {
  var position: Size = 0, start = 0, is_quoted = false
  for at, byte in line {
    if byte == '"' { is_quoted = not is_quoted }
    if byte != separator or is_quoted { continue }
    var reader = csv.line_reader(separator)
    if reader.add_line(line[start..=at]) is :invalid(_) { break }
    (position, start) = (position + 1, at + 1)
  }

  position
}
