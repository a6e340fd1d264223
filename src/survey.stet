// What the physicist supplies: field readings and shim pockets, each from a CSV file.
// Positions are in millimeters from the magnet's center, with z along the bore.

import csv
import system
import unicode
import vectors { Vec3 }

// Every imaging magnet is well inside this range. A reading outside it is in MHz, mT or gauss by
// mistake, or is an offset from the nominal field.
pub type Tesla = F64 where 0.001 <= it <= 50.0, "must be from 0.001 to 50 tesla"
pub type Count = Int where it >= 0, "can't be negative"
type Finite = F64 where it.is_finite(), "must be a finite number"
type Name = Text where not appearance(it).is_empty(), "can't be blank"

// What a reader can see of a name in the report. That leaves out invisible characters, the kind and
// number of its spaces, and whether an accent is a character of its own.
fn appearance(name: Str) -> Text {
  var visible = ""
  for c in unicode.format_table([[name]], [:left]).chars {
    if not unicode.is_default_ignorable(c) { visible.push_char(c) }
  }

  unicode.nfc(unicode.words(visible).join(" "))
}

// Two positions have the same key just when their coordinates are equal as numbers, as 0 and -0
// are.
fn position_key(position: Vec3<F64>) -> (u64, u64, u64) {
  (coordinate_key(position.x), coordinate_key(position.y), coordinate_key(position.z))
}

fn coordinate_key(mm: F64) -> u64 {
  if mm == 0.0 { 0 } else { mm.bits() }
}

pub data Reading {
  position: Vec3<F64>,
  field: Tesla,
  line: Int,  // Where it is in its file, counting the header and blank lines.
} where position.x.is_finite() and position.y.is_finite() and position.z.is_finite()

// A position counts the first time that it's read.
pub spec fn different_positions(readings: [Reading]) -> Int {
  last = readings.last() else return 0
  earlier = readings[..readings.size - 1]
  different_positions(earlier)
    + if earlier.any(one => one.position == last.position) { 0 } else { 1 }
}

pub fn count_points(readings: [Reading]) -> Int {
  claim result == different_positions(readings)

  var seen = Set<(u64, u64, u64)>()
  for at, reading in readings {
    invariant every one in readings[..at] { seen.has(position_key(one.position)) }
    invariant every key in seen {
      any one in readings[..at] { key == position_key(one.position) }
    }

    seen.add(position_key(reading.position))
  }

  seen.size
}

pub data Pocket {
  tray: Text,
  name: Text,
  position: Vec3<F64>,
  capacity: Count,
  plates: Count,          // These were in the pocket when the readings were taken.
  gradient: F64? = none,  // How fast the field's strength rises with z at the pocket, in T/m.
} where plates <= capacity

pub type Error =
  | too_few_readings
  | no_pockets
  | bad_csv(csv.ParseError)
  | missing_column(line: Int, column: Text)
  | bad_cell(csv.RecordError)
  | overfull(line: Int)
  | repeated_pocket(line: Int, first_line: Int)
  | shared_position(line: Int, first_line: Int)
  | lookalike_tray(line: Int, first_line: Int)
  | uneven_gradients(line: Int)

Error is Shown {
  fn text(self) -> LogLine {
    match self {
      :too_few_readings => "a spread needs at least two readings"
      :no_pockets => "there are no pockets"
      :bad_csv(e) => "line {e.line}: {e.kind.message()}"
      :missing_column(line, column) => "line {line}: {column}: there's no column with this name"
      :bad_cell(e) => "line {e.line}: {e.column}: {system.unquoted_line("{e.message}")}"
      :overfull(line) => "line {line}: the pocket has more plates than its capacity"
      :repeated_pocket(line, first) => "line {line}: this pocket is already on line {first}"
      :shared_position(line, first) =>
        "line {line}: this pocket has the same position as the one on line {first}"
      :lookalike_tray(line, first) =>
        "line {line}: this tray's name looks like the one on line {first}, but has other characters"
      :uneven_gradients(line) => "line {line}: give a gradient for every pocket or for none"
    }
  }
}

data ReadingRow { x_mm: Finite, y_mm: Finite, z_mm: Finite, field_t: Tesla }

data PocketRow {
  tray: Name,
  pocket: Name,
  x_mm: Finite,
  y_mm: Finite,
  z_mm: Finite,
  capacity: Count,
  plates: Count,
  gradient_t_per_m: Finite?,
}

ReadingRow is csv.Csv
PocketRow is csv.Csv

// Passes each row to `handle`, with its line number.
fn each_row<T: csv.Csv + Owned, E>(text: Str, handle: fn(T, Int) fails E) {
  var reader = csv.named_reader(text, ',') catch e { fail Error.bad_csv(e) }
  reader.rename_columns(name => name.trim().lower_ascii()) catch e { fail Error.bad_csv(e) }
  options = csv.RecordOptions { allow_missing: ["gradient_t_per_m"], trim_cells: true }

  // Decoding would blame the first row for this. An empty file has no header to blame.
  for column in csv.column_names<T>() {
    if reader.names.is_empty() or reader.names.has(column) { continue }
    if not options.allow_missing.has(column) { fail Error.missing_column(reader.line, column) }
  }

  loop {
    has_row = reader.next() catch e { fail Error.bad_csv(e) }
    if not has_row { return }

    row = reader.decode<T>(options) catch e { fail Error.bad_cell(e) }
    handle(row, reader.line)
  }
}

spec fn is_reading_of(reading: Reading, row: ReadingRow) -> Bool {
  identical(reading.position, vectors.vec3(row.x_mm, row.y_mm, row.z_mm))
    and reading.field == row.field_t
}

pub fn parse_readings(text: Str) -> List<Reading> {
  claim if succeeds { result.size >= 2 }

  // Each decoded row gives one reading, in the file's order.
  claim if succeeds {
    result.size == csv.Reader.decode<ReadingRow>.calls.size
      and every at, call in csv.Reader.decode<ReadingRow>.calls {
        call.result is some(row) and is_reading_of(result[at], row)
      }
  }

  var readings = List<Reading>()
  each_row(text, (row: ReadingRow, line: Int) => {
    position = vectors.vec3(row.x_mm, row.y_mm, row.z_mm)
    readings.push(Reading { position, field: row.field_t, line })
  })

  if readings.size < 2 { fail Error.too_few_readings }
  readings
}

spec fn is_pocket_of(pocket: Pocket, row: PocketRow) -> Bool {
  pocket.tray == row.tray
    and pocket.name == row.pocket
    and identical(pocket.position, vectors.vec3(row.x_mm, row.y_mm, row.z_mm))
    and pocket.capacity == row.capacity
    and pocket.plates == row.plates
    and identical(pocket.gradient, row.gradient_t_per_m)
}

// A reader can pick out one pocket by a tray's name and a pocket's name.
spec fn has_no_repeats(pockets: [Pocket]) -> Bool {
  every i, one in pockets {
    every j, other in pockets {
      i == j or one.tray != other.tray or appearance(one.name) != appearance(other.name)
    }
  }
}

// What a reader takes for one tray is one tray, so its pull takes in all of its pockets.
spec fn has_distinct_trays(pockets: [Pocket]) -> Bool {
  every one in pockets {
    every other in pockets {
      one.tray == other.tray or appearance(one.tray) != appearance(other.tray)
    }
  }
}

spec fn has_distinct_positions(pockets: [Pocket]) -> Bool {
  every i, one in pockets {
    every j, other in pockets { i == j or one.position != other.position }
  }
}

spec fn has_even_gradients(pockets: [Pocket]) -> Bool {
  every pocket in pockets { (pocket.gradient is none) == (pockets[0].gradient is none) }
}

pub fn parse_pockets(text: Str) -> List<Pocket> {
  claim if succeeds {
    result.size >= 1 and has_no_repeats(result) and has_even_gradients(result)
  }

  claim if succeeds {
    has_distinct_trays(result) and has_distinct_positions(result)
  }

  // Each decoded row gives one pocket, in the file's order.
  claim if succeeds {
    result.size == csv.Reader.decode<PocketRow>.calls.size
      and every at, call in csv.Reader.decode<PocketRow>.calls {
        call.result is some(row) and is_pocket_of(result[at], row)
      }
  }

  var pockets = List<Pocket>(), first_lines = Map<(Text, Text), Int>()
  var trays = Map<Text, (Text, Int)>()  // Each tray's name and first line, by its appearance.
  var position_lines = Map<(u64, u64, u64), Int>()
  each_row(text, (row: PocketRow, line: Int) => {
    invariant every pocket in pockets { first_lines.has((pocket.tray, appearance(pocket.name))) }
    invariant every pocket in pockets { position_lines.has(position_key(pocket.position)) }
    invariant every pocket in pockets {
      trays.get(appearance(pocket.tray)) is some((name, _)) and name == pocket.tray
    }

    if row.plates > row.capacity { fail Error.overfull(line) }

    (tray, tray_line) = trays.get_or_insert(appearance(row.tray), (row.tray, line))
    if tray != row.tray { fail Error.lookalike_tray(line, tray_line) }

    key = (row.tray, appearance(row.pocket))
    if first_lines.get(key) is some(first_line) { fail Error.repeated_pocket(line, first_line) }
    first_lines[key] = line

    // A tray's pull would be understated if some of its pockets were left out of it.
    gradient = row.gradient_t_per_m
    if pockets.first() is some(first) and (first.gradient is none) != (gradient is none) {
      fail Error.uneven_gradients(line)
    }

    position = vectors.vec3(row.x_mm, row.y_mm, row.z_mm)
    spot = position_key(position)
    if position_lines.get(spot) is some(first_line) { fail Error.shared_position(line, first_line) }
    position_lines[spot] = line

    pockets.push(Pocket {
      tray: row.tray,
      name: row.pocket,
      position,
      capacity: row.capacity,
      plates: row.plates,
      gradient,
    })
  })

  if pockets.is_empty() { fail Error.no_pockets }
  pockets
}
