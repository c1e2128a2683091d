// Reads each file into a fleet of its own, and joins those into one.
import ./file/clashes { EarlierFile }
import ./file/contents { Refusal, read_rows }
import ./fleets { Fleet, Opened, Source }
import ./rules/homes { Installer }
import ./rules/rows { Row, installers_of, order_changes_nothing }

part lemmas/joining

pub type Outcome = accepted(Fleet) | refused(Refusal)

pub fn Outcome.accepted_fleet(take self) -> Fleet {
  match take self {
    :accepted(own) => own
    :refused(why) => fail why
  }
}

// It gives the fleet of this file alone, if that can be joined to the `earlier` files'.
pub fn read_file(name: Str, bytes: [u8], earlier: [Frozen<Fleet>]) -> Outcome {
  files = earlier.map(it => EarlierFile { name: it.names()[0], rows: it.rows() })
  rows = read_rows(bytes, earlier: files) catch refusal { return :refused(refusal) }
  :accepted(Fleet.of([name], rows))
}

// The homes are judged afresh, since a run can go on from one file into another.
pub fn join(files: [Frozen<Fleet>]) -> Frozen<Fleet> {
  if files is [only] { return only }
  Frozen.of(Fleet.of(files.flat_map(it => it.names()), rows_of(files)))
}

fn rows_of(files: [Frozen<Fleet>]) -> List<Row> {
  claim every row: Row { result.count_of(row) == files.sum(it => it.count_of(row)) }

  var rows = List<Row>()
  for file in files { rows.append(file.rows()) }
  rows
}

// The installers that these files have once they're joined.
pub fn installers_in(files: [Frozen<Fleet>]) -> List<Installer> {
  installers_of(files.flat_map(file => file.installers.map(it => it.label)))
}
