// What the physicist supplies: field readings and shim pockets, each from a CSV file.
// Positions are in millimeters from the magnet's center, with z along the bore.

import csv
import system
import vectors { Vec3 }

// Every imaging magnet is well inside this range. A reading outside it is in MHz, mT or gauss by
// mistake, or is an offset from the nominal field.
pub type Tesla = F64 where 0.001 <= it <= 50.0, "must be from 0.001 to 50 tesla"
pub type Count = Int where it >= 0, "can't be negative"
type Finite = F64 where it.is_finite(), "must be a finite number"
type Name = Text where not it.is_empty(), "can't be blank"

pub data Reading { position: Vec3<F64>, field: Tesla }

pub data Pocket {
  tray: Text,
  name: Text,
  position: Vec3<F64>,
  capacity: Count,
  plates: Count,          // These were in the pocket when the readings were taken.
  gradient: F64? = none,  // How fast the field's strength rises with z at the pocket, in T/m.
} where plates <= capacity

pub type Error =
  | too_few_readings
  | no_pockets
  | bad_csv(csv.ParseError)
  | bad_cell(csv.RecordError)
  | overfull(line: Int)
  | repeated_pocket(line: Int, first_line: Int)
  | uneven_gradients(line: Int)

Error is Shown {
  fn text(self) -> LogLine {
    match self {
      :too_few_readings => "a spread needs at least two readings"
      :no_pockets => "there are no pockets"
      :bad_csv(e) => "line {e.line}: {e.kind.message()}"
      :bad_cell(e) => "line {e.line}: {e.column}: {system.unquoted_line("{e.message}")}"
      :overfull(line) => "line {line}: the pocket has more plates than its capacity"
      :repeated_pocket(line, first) => "line {line}: this pocket is already on line {first}"
      :uneven_gradients(line) => "line {line}: give a gradient for every pocket or for none"
    }
  }
}

data ReadingRow { x_mm: Finite, y_mm: Finite, z_mm: Finite, field_t: Tesla }

data PocketRow {
  tray: Name,
  pocket: Name,
  x_mm: Finite,
  y_mm: Finite,
  z_mm: Finite,
  capacity: Count,
  plates: Count,
  gradient_t_per_m: Finite?,
}

ReadingRow is csv.Csv
PocketRow is csv.Csv

// Passes each row to `handle`, with its line number.
fn each_row<T: csv.Csv + Owned, E>(text: Str, handle: fn(T, Int) fails E) {
  var reader = csv.named_reader(text, ',') catch e { fail Error.bad_csv(e) }
  reader.rename_columns(name => name.trim().lower_ascii()) catch e { fail Error.bad_csv(e) }
  options = csv.RecordOptions { allow_missing: ["gradient_t_per_m"], trim_cells: true }
  loop {
    has_row = reader.next() catch e { fail Error.bad_csv(e) }
    if not has_row { return }

    row = reader.decode<T>(options) catch e { fail Error.bad_cell(e) }
    handle(row, reader.line)
  }
}

pub fn parse_readings(text: Str) -> List<Reading> {
  claim if succeeds { result.size >= 2 }

  var readings = List<Reading>()
  each_row(text, (row: ReadingRow, _line: Int) => {
    position = vectors.vec3(row.x_mm, row.y_mm, row.z_mm)
    readings.push(Reading { position, field: row.field_t })
  })

  if readings.size < 2 { fail Error.too_few_readings }
  readings
}

pub fn parse_pockets(text: Str) -> List<Pocket> {
  var pockets = List<Pocket>(), first_lines = Map<(Text, Text), Int>()
  each_row(text, (row: PocketRow, line: Int) => {
    if row.plates > row.capacity { fail Error.overfull(line) }

    first_line = first_lines.get_or_insert((row.tray, row.pocket), line)
    if first_line != line { fail Error.repeated_pocket(line, first_line) }

    // A tray's pull would be understated if some of its pockets were left out of it.
    gradient = row.gradient_t_per_m
    if pockets.first() is some(first) and (first.gradient is none) != (gradient is none) {
      fail Error.uneven_gradients(line)
    }

    pockets.push(Pocket {
      tray: row.tray,
      name: row.pocket,
      position: vectors.vec3(row.x_mm, row.y_mm, row.z_mm),
      capacity: row.capacity,
      plates: row.plates,
      gradient,
    })
  })

  if pockets.is_empty() { fail Error.no_pockets }
  pockets
}
