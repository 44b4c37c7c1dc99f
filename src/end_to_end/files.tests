// The input files of an end-to-end test, which are c.csv, d.csv and the saved plan p.csv.
import /src/main { with_main }

// A row may stop at its last cell that isn't blank. Columns that no row reaches are left out.
const customer_columns =
  "name,latitude,longitude,minutes,visits,days,min_gap,max_gap,driver,address"

const driver_columns = "name,latitude,longitude,mon,tue,wed,thu,fri,sat,sun,break"

pub const cafe = "Cafe,51.5,-2.6,45,2,Tue,,,,1 High St"
pub const part_time_ann = "Ann,51.4,-2.6,,08:00-09:30,08:00-09:30"

pub const full_time_ann =
  "Ann,51.4,-2.6,08:00-16:00,08:00-16:00,08:00-16:00,08:00-16:00,08:00-16:00"

// Runs the scene on a machine that has these rows in its files. With none saved, there's no p.csv.
pub fn with_files(customers: [Text], drivers: [Text], saved: [Text] = [], scene: fn()) {
  (first, second, third) = (customers_file(customers), drivers_file(drivers), saved_file(saved))
  files: [(Str, [u8]); 3] = [("c.csv", first), ("d.csv", second), ("p.csv", third)]
  with_main(if saved.is_empty() { files[..2] } else { files[..] }, scene)
}

// These give a file's text, for a test that changes it partway or reads it back.
pub fn customers_file(rows: [Text]) -> Text { padded(customer_columns, rows) }
pub fn drivers_file(rows: [Text]) -> Text { padded(driver_columns, rows) }

pub fn saved_file(rows: [Text]) -> Text {
  "week,day,date,driver,name,address,minutes\n" + rows.map(row => "{row}\n").join("")
}

// The saved rows of weekly visits, from rows that leave out the week.
pub fn saved_weekly(rows: [Text]) -> List<Text> {
  [1, 2, 3, 4].flat_map(week => rows.map(row => "{week},{row}"))
}

fn padded(columns: Str, rows: [Text]) -> Text {
  width = rows.map(row => cell_count(row)).max() else panic("a test's file has a row")
  heading = columns.split(',').list()[..width].join(",")
  "{heading}\n" + rows.map(row => "{row}{",".repeat(width - cell_count(row))}\n").join("")
}

fn cell_count(row: Str) -> Int {
  var count = 1, is_quoted = false
  for byte in row.bytes {
    if byte == '"' { is_quoted = not is_quoted }
    if byte == ',' and not is_quoted { count += 1 }
  }

  count
}
