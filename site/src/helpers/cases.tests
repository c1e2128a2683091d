// Files of readings for the tests to open.
import ../views/format

pub const header: Text =
  "address,town,installer,house,time,job,outdoor,water,heat,electricity,backup,defrost"

pub fn file_of(rows: [Text], under: Str = header) -> Text {
  "{([Text(under)] + rows).join("\n")}\n"
}

// A home whose water is too hot, and whose heater then boosts the tank.
pub const lulea_heating: Text =
  "Storgatan 1,Luleå,Norr VVS,Terraced,2026-01-15 06:00,rooms,-20,55,310,200,0,off"

pub const lulea_still_heating: Text =
  "Storgatan 1,Luleå,Norr VVS,Terraced,2026-01-15 06:05,rooms,-20,55,310,200,0,off"

pub const lulea_hot_water: Text =
  "Storgatan 1,Luleå,Norr VVS,Terraced,2026-01-15 06:10,hot_water,-20,55,280,200,70,off"

// A home with the same address in another town, which has one short run.
pub const lund_standby: Text =
  "Storgatan 1,Lund,Syd Energi,1920s timber,2026-01-15 06:00,standby,-5,30,0,5,0,off"

pub const lund_heating: Text =
  "Storgatan 1,Lund,Syd Energi,1920s timber,2026-01-15 06:05,rooms,-5,35,320,130,0,off"

pub const lund_still_heating: Text =
  "Storgatan 1,Lund,Syd Energi,1920s timber,2026-01-15 06:10,rooms,-5,35,320,130,0,off"

pub const lund_standby_again: Text =
  "Storgatan 1,Lund,Syd Energi,1920s timber,2026-01-15 06:15,standby,-5,30,0,5,0,off"

// These are on lines 2 to 8 of a file.
pub const small_rows: List<Text> = [
  lulea_heating,
  lulea_still_heating,
  lulea_hot_water,
  lund_standby,
  lund_heating,
  lund_still_heating,
  lund_standby_again,
]

pub const small_csv = file_of(small_rows)

// Each change has one of the rows above, a column and its new cell.
pub fn small_with(changes: [(Text, Str, Str)]) -> Text {
  var rows = small_rows.map(row => row.split(',').list().map(it => Text(it)))
  for (row, column, cell) in changes {
    down = small_rows.find_where(it => it == row) else panic("there's no {row}")
    across = header.split(',').list().find(column) else panic("there's no {column}")
    rows[down][across] = cell
  }

  file_of(rows.map(it => it.join(",")))
}

pub const small_from_a_spreadsheet = "\u{feff}"
  + "address;installer;house;time;job;outdoor;water;heat;electricity;backup;defrost;serial;town\r\n"
  + "\"Storgatan 1\";Syd Energi;1920s timber;2026-01-15 06:15;standby;-5,0;30;0;5;0;off;B2;Lund\r\n"
  + "\"Storgatan 1\";Syd Energi;1920s timber;2026-01-15 06:10;rooms;-5,0;35;320;130;0;off;B2;Lund\r\n"
  + "\"Storgatan 1\";Syd Energi;1920s timber;2026-01-15 06:05;rooms;-5,0;35;320;130;0;off;B2;Lund\r\n"
  + "\"Storgatan 1\";Syd Energi;1920s timber;2026-01-15 06:00;standby;-5,0;30;0;5;0;off;B2;Lund\r\n"
  + "\"Storgatan 1\";Norr VVS;Terraced;2026-01-15 06:10;hot_water;-20,0;55;280;200;70;off;A1;Luleå\r\n"
  + "\"Storgatan 1\";Norr VVS;Terraced;2026-01-15 06:05;rooms;-20,0;55;310;200;0;off;A1;Luleå\r\n"
  + "\"Storgatan 1\";Norr VVS;Terraced;2026-01-15 06:00;rooms;-20,0;55;310;200;0;off;A1;Luleå\r\n"

pub fn small_with_four_faults() -> Text {
  small_with([
    (lulea_still_heating, "job", "cooling"),
    (lulea_hot_water, "installer", "Syd Energi"),
    (lund_standby, "time", "2026-01-15 06:02"),
    (lund_standby_again, "time", "2026-01-15 06:10"),
  ])
}

// These two have the same rows between them, and each home's run goes on from one into the other.
pub const a_csv = file_of([lulea_heating, lund_standby, lund_heating])

pub const b_csv =
  file_of([lulea_still_heating, lulea_hot_water, lund_still_heating, lund_standby_again])

pub const c_csv = file_of(
  ["Falun;Kyrkogatan 2;Mitt Rör;1970s brick;2026-02-01 12:00;hot_water;5,0;45;150;50;0;off"],
  under: "town;address;installer;house;time;job;outdoor;water;heat;electricity;backup;defrost",
)

// One home's readings from one day, each as its time and the cells after that.
pub fn home_file(readings: [Str], house: Str = "1920s timber") -> Text {
  file_of(readings.map(it => "Storgatan 1,Lund,Syd Energi,{house},2026-01-15 {it}"))
}

// A reading for each of 500 homes, in each five minutes from `from` up to `to`, as counted from the
// start of 10 January. Every second home's heater uses `backup` in each.
pub fn fleet_file(from: Int, to: Int, backup: Int = 0) -> Text {
  var text = "{header}\n"
  for slot in from..to {
    start = "2026-01-{10 + slot / 288} {format.clock(slot % 288)}"
    for home in 0..500 {
      text.add(
        "{home},Lund,{home % 50},Terraced,{start},rooms,0,40,10000,10000,{home % 2 * backup},off\n"
      )
    }
  }

  text
}

// One home's steady heating, in this many readings from the start of a day in January.
pub fn steady_rows(day: Int, count: Int) -> List<Text> {
  List.filled_by(count, slot => {
    start = "2026-01-{(day + slot / 288).zero_pad(2)} {format.clock(slot % 288)}"
    "Storgatan 1,Lund,Syd Energi,1920s timber,{start},rooms,-5,35,320,100,0,off"
  })
}
