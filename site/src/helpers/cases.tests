// Files of readings for the tests to open.
import ../views/format

pub const small: List<Text> = [
  "address,town,installer,house,time,job,outdoor,water,heat,electricity,backup,defrost",
  "Storgatan 1,Luleå,Norr VVS,Terraced,2026-01-15 06:00,rooms,-20,55,310,200,0,off",
  "Storgatan 1,Luleå,Norr VVS,Terraced,2026-01-15 06:05,rooms,-20,55,310,200,0,off",
  "Storgatan 1,Luleå,Norr VVS,Terraced,2026-01-15 06:10,hot_water,-20,55,280,200,70,off",
  "Storgatan 1,Lund,Syd Energi,1920s timber,2026-01-15 06:00,standby,-5,30,0,5,0,off",
  "Storgatan 1,Lund,Syd Energi,1920s timber,2026-01-15 06:05,rooms,-5,35,320,130,0,off",
  "Storgatan 1,Lund,Syd Energi,1920s timber,2026-01-15 06:10,rooms,-5,35,320,130,0,off",
  "Storgatan 1,Lund,Syd Energi,1920s timber,2026-01-15 06:15,standby,-5,30,0,5,0,off",
]

pub fn file_of(lines: [Text]) -> Text { "{lines.join("\n")}\n" }

// Each change has a line's number, a column and its new cell.
pub fn small_with(changes: [(Int, Str, Str)]) -> Text {
  var rows = small.map(line => line.split(',').list().map(it => Text(it)))
  for (line, column, cell) in changes {
    position = rows[0].find_where(it => it == column) else panic("there's no {column}")
    rows[line - 1][position] = cell
  }

  file_of(rows.map(it => it.join(",")))
}

pub const small_from_a_spreadsheet = "\u{feff}"
  + "address;installer;house;time;job;outdoor;water;heat;electricity;backup;defrost;serial;town\r\n"
  + "\"Storgatan 1\";Syd Energi;1920s timber;2026-01-15 06:15;standby;-5,0;30;0;5;0;off;B2;Lund\r\n"
  + "\"Storgatan 1\";Syd Energi;1920s timber;2026-01-15 06:10;rooms;-5,0;35;320;130;0;off;B2;Lund\r\n"
  + "\"Storgatan 1\";Syd Energi;1920s timber;2026-01-15 06:05;rooms;-5,0;35;320;130;0;off;B2;Lund\r\n"
  + "\"Storgatan 1\";Syd Energi;1920s timber;2026-01-15 06:00;standby;-5,0;30;0;5;0;off;B2;Lund\r\n"
  + "\"Storgatan 1\";Norr VVS;Terraced;2026-01-15 06:10;hot_water;-20,0;55;280;200;70;off;A1;Luleå\r\n"
  + "\"Storgatan 1\";Norr VVS;Terraced;2026-01-15 06:05;rooms;-20,0;55;310;200;0;off;A1;Luleå\r\n"
  + "\"Storgatan 1\";Norr VVS;Terraced;2026-01-15 06:00;rooms;-20,0;55;310;200;0;off;A1;Luleå\r\n"

pub fn small_with_four_faults() -> Text {
  small_with([
    (3, "job", "cooling"),
    (4, "installer", "Syd Energi"),
    (5, "time", "2026-01-15 06:02"),
    (8, "time", "2026-01-15 06:10"),
  ])
}

// These two have small's rows between them, and each home's run goes on from one into the other.
pub const a_csv = file_of([small[0], small[1], small[4], small[5]])
pub const b_csv = file_of([small[0], small[2], small[3], small[6], small[7]])

pub const c_csv = file_of([
  "town;address;installer;house;time;job;outdoor;water;heat;electricity;backup;defrost",
  "Falun;Kyrkogatan 2;Mitt Rör;1970s brick;2026-02-01 12:00;hot_water;5,0;45;150;50;0;off",
])

// One home's readings from one day, each as its time and the cells after that.
pub fn home_file(readings: [Str], house: Str = "1920s timber") -> Text {
  file_of(small[..1] + readings.map(it => "Storgatan 1,Lund,Syd Energi,{house},2026-01-15 {it}"))
}

// A reading for each of 500 homes, in each five minutes from `from` up to `to`, as counted from the
// start of 10 January. Every second home's heater uses `backup` in each.
pub fn fleet_file(from: Int, to: Int, backup: Int = 0) -> Text {
  var text = "{small[0]}\n"
  for slot in from..to {
    start = "2026-01-{10 + slot / 288} {format.clock(slot % 288)}"
    for home in 0..500 {
      text.add(
        "{home},Lund,{home % 50},Terraced,{start},rooms,0,40,10000,10000,{home % 2 * backup},off\n"
      )
    }
  }

  text
}
