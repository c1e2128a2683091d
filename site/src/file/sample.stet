// Writes the made-up readings in the form that the page opens.
import csv
import time

import ../rules/homes { Home }
import ../rules/readings { Reading, Tenths }
import ../sample/fleet
import ../views/format
import ./cells { Column }

pub fn sample_file() -> Text {
  var out = csv.Writer.for_programs(',')
  out.write_row(Column.all.map(it => Text(it.name)))
  for id in 0..fleet.home_count {
    home = fleet.home_of(id)
    for stretch in fleet.stretches_at(id) {
      date = "{time.Date.from_day_number(stretch.day)}"
      for i, reading in stretch.readings {
        start = "{date} {format.clock(stretch.start + i)}"
        out.write_row(Column.all.map(column => cell_for(column, home, start, reading)))
      }
    }
  }

  out.take_text()
}

fn cell_for(column: Column, home: Home, start: Str, reading: Reading) -> Text {
  match column {
    :address => home.address
    :town => home.town
    :installer => home.installer.label
    :house => home.house.label
    :time => start
    :job => reading.job.name
    :outdoor => degrees(reading.outdoor)
    :water => degrees(reading.water)
    :heat => "{reading.pump.heat}"
    :electricity => "{reading.pump.electricity}"
    :backup => "{reading.backup}"
    :defrost => reading.defrost.name
  }
}

fn degrees(tenths: Tenths) -> Text {
  "{if tenths < 0 { "-" } else { "" }}{tenths.abs() / 10}.{tenths.abs() % 10}"
}
