import random

const reading_columns = "x_mm,y_mm,z_mm,field_t\n"
const pocket_columns = "tray,pocket,x_mm,y_mm,z_mm,capacity,plates\n"

fn readings_refusal(text: Str) -> Text {
  _ = parse_readings(text) catch e { return "{e}" }
  "accepted"
}

fn pockets_refusal(text: Str) -> Text {
  _ = parse_pockets(text) catch e { return "{e}" }
  "accepted"
}

test "readings are found by column name, whatever the order, case and spacing" {
  text = "\u{feff}Field_T, probe, z_mm, y_mm, x_mm\r\n1.5, a, 3, 2, 1\r\n\r\n1.501,b,-2e2,0,0\r\n"
  expect parse_readings(text) == [
    Reading { position: vectors.vec3(1.0, 2.0, 3.0), field: 1.5, line: 2 },
    Reading { position: vectors.vec3(0.0, 0.0, -200.0), field: 1.501, line: 4 },
  ]
}

test "readings that can't be right are refused" {
  expect readings_refusal("") == "a spread needs at least two readings"
  expect readings_refusal("{reading_columns}0,0,1,1.5") == "a spread needs at least two readings"
  expect readings_refusal("{reading_columns}0,0,1,1.5\n0,0,2,{each("0", "-1.5", "63.87")}")
    == "line 3: field_t: must be from 0.001 to 50 tesla"
  expect readings_refusal("{reading_columns}0,0,1,1.5\n0,0,{each("nan", "inf", "1e999", "")},1.5")
    .contains("z_mm")
}

test "a pocket is read with its gradient, if there is one" {
  pocket = Pocket {
    tray: "A",
    name: "1",
    position: vectors.vec3(350.0, 0.0, -50.0),
    capacity: 9,
    plates: 2,
  }

  expect parse_pockets("{pocket_columns}A,1,350,0,-50,9,2") == [pocket]
  expect parse_pockets("gradient_t_per_m,{pocket_columns}-1.5,A,1,350,0,-50,9,2")
    == [Pocket { ..pocket, gradient: -1.5 }]
}

test "pockets that can't be right are refused" {
  expect pockets_refusal(pocket_columns) == "there are no pockets"
  expect pockets_refusal("{pocket_columns}A,1,350,0,0,9,10")
    == "line 2: the pocket has more plates than its capacity"
  expect pockets_refusal("{pocket_columns}A,1,350,0,0,9,0\nB,1,0,350,0,9,0\nA, 1,350,0,50,9,0")
    == "line 4: this pocket is already on line 2"
  expect pockets_refusal("gradient_t_per_m,{pocket_columns}1,A,1,350,0,0,9,0\n,A,2,350,0,50,9,0")
    == "line 3: give a gradient for every pocket or for none"
  expect pockets_refusal("{pocket_columns} ,1,350,0,0,9,0").contains("can't be blank")
}

test "the plates in a pocket have to be given, as a whole number" {
  expect pockets_refusal("{pocket_columns}A,1,350,0,0,9,{each("-1", "1.5", "")}").contains("plates")
  expect pockets_refusal("tray,pocket,x_mm,y_mm,z_mm,capacity\nA,1,350,0,0,9").contains("plates")
}

expect readings_refusal("{reading_columns}0,0,1,\"1.5") == "line 2: a quote isn't closed"

test "a column can't be given twice, in any case" {
  expect pockets_refusal("{each("plates", "Plates")},{pocket_columns}1,A,1,350,0,0,9,0")
    .starts_with("line 1: ")
}

test "a pocket that's listed twice is refused, whatever ends the lines" {
  end = each("\n", "\r\n", "\n\n")
  expect parse_pockets(
    "{pocket_columns}A,1,350,0,0,9,0{end}A,1,0,350,0,9,0"
  ) fails :repeated_pocket(_, 2)
}

data Row { tray: u8, x: i16, y: i16, z: i16, plates: u8, room: u8, after_blank_line: Bool }

test "every row of both files is read, in order" (rows: List<Row>, ends_with_newline: Bool) {
  var readings_text = "z_mm,field_t,x_mm,y_mm", readings = List<Reading>()
  var pockets_text = "plates,z_mm,pocket,y_mm,capacity,x_mm,tray", pockets = List<Pocket>()
  var line = 1
  for at, row in rows {
    gap = if row.after_blank_line { "\n\n" } else { "\n" }
    line += gap.size
    position = vectors.vec3(F64(row.x), F64(row.y), F64(row.z))
    field = 1.5 + F64(row.tray) / 1024.0
    readings_text.add("{gap}{row.z},{field},{row.x},{row.y}")
    readings.push(Reading { position, field, line })

    // Readings may share a position, but pockets may not.
    if pockets.any(pocket => pocket.position == position) { continue }

    capacity = Int(row.plates) + row.room
    pockets_text.add("{gap}{row.plates},{row.z},{at},{row.y},{capacity},{row.x},{row.tray}")
    pockets.push(Pocket {
      tray: "{row.tray}",
      name: "{at}",
      position,
      capacity,
      plates: row.plates,
    })
  }

  end = if ends_with_newline { "\n" } else { "" }
  if rows.size >= 2 {
    expect parse_readings(readings_text + end) == readings
  } else {
    expect parse_readings(readings_text + end) fails :too_few_readings
  }

  if rows.size >= 1 {
    expect parse_pockets(pockets_text + end) == pockets
  } else {
    expect parse_pockets(pockets_text + end) fails :no_pockets
  }
}

test "a no-break space after a tray's name doesn't make it a second tray" {
  expect pockets_refusal("{pocket_columns}A,1,350,0,0,9,0\nA\u{a0},2,350,0,50,9,0")
    == "line 3: this tray's name looks like the one on line 2, but has other characters"
}

// The ways of writing each sign all look the same when they're printed.
table Sign | spellings: List<Text> {
  small    | ["e"]
  capital  | ["E"]
  accent   | ["\u{e9}", "e\u{301}", "e\u{200b}\u{301}"]
  spaced   | ["1 1", "1  1", "1\u{a0}1", "1\u{2009}1", "1 \u{200b} 1"]
  joined   | ["11", "1\u{ad}1"]
  control  | ["\u{1}", "\u{1b}", "\u{202e}", "\u{fffd}"]
}

const invisibles: List<Text> = ["", "\u{200b}", "\u{200e}", "\u{2060}", "\u{feff}"]
const margins: List<Text> = ["", "\u{a0}", "\u{3000}", "\u{200b}"]

fn spell(signs: [Sign], seed: Int) -> Text {
  var rng = random.new(seed), name = margins[rng.below(margins.size)]
  for sign in signs {
    name.add(sign.spellings[rng.below(sign.spellings.size)])
    name.add(invisibles[rng.below(invisibles.size)])
  }

  name + margins[rng.below(margins.size)]
}

type Signs = List<Sign> where 1 <= it.size <= 3

test "two names are accepted as different just when a reader could tell them apart" (
  signs: Signs,
  other_signs: Signs?,
  seeds: [Int; 2],
) {
  (one, other) = (spell(signs, seeds[0]), spell(other_signs else signs, seeds[1]))
  look_alike = (other_signs else signs) == signs
  as_trays = pockets_refusal("{pocket_columns}{one},1,350,0,0,9,0\n{other},2,0,350,0,9,0")
  expect (as_trays == "accepted") == (one == other or not look_alike)

  as_pockets = pockets_refusal("{pocket_columns}A,{one},350,0,0,9,0\nA,{other},0,350,0,9,0")
  expect as_pockets
    == if look_alike { "line 3: this pocket is already on line 2" } else { "accepted" }
}

test "a name that can't be seen is blank" (seed: Int) {
  blank = spell([], seed)
  names = each("{blank},1", "A,{blank}")
  expect pockets_refusal("{pocket_columns}{names},350,0,0,9,0").contains("can't be blank")
}

// The ways of writing each coordinate are all equal as numbers.
table Coordinate | spellings: List<Text> {
  zero           | ["0", "-0", "0.0", "-0.0", "0e5"]
  right          | ["360", "360.00", "+360", "3.6e2"]
  beside         | ["360.000000001"]
  left           | ["-360", "-360.0"]
}

data Place { at: [Coordinate; 3], tray: Bool, capacity: u8, seed: Int }

test "pockets are accepted just when no two have the same position" (places: List<Place>) {
  var text: Text = pocket_columns, expected: Text? = none
  for row, place in places {
    var rng = random.new(place.seed)
    cells = place.at.map(one => one.spellings[rng.below(one.spellings.size)])
    text.add("{place.tray},{row},{cells.join(",")},{place.capacity},0\n")
    if expected is none and places[..row].find_where(other => other.at == place.at) is some(first) {
      expected = "line {row + 2}: this pocket has the same position as the one on line {first + 2}"
    }
  }

  if not places.is_empty() { expect pockets_refusal(text) == (expected else "accepted") }
}

test "a row that's copied whole is refused as a pocket that's listed twice" {
  expect pockets_refusal("{pocket_columns}A,1,350,0,0,9,0\nA,1,350,0,0,9,0")
    == "line 3: this pocket is already on line 2"
}

test "a missing column is reported on the header's line, and a bad cell on its own" {
  expect readings_refusal("x_mm,y_mm,z_mm,field\n200,0,0,1.500025\n-200,0,0,1.5\n")
    == "line 1: field_t: there's no column with this name"
  expect pockets_refusal("\n\ntray,pocket,x_mm,y_mm,z_mm,room,plates\n\n1,1,360,0,0,6,1\n")
    == "line 3: capacity: there's no column with this name"
  expect readings_refusal("{reading_columns}200,0,0,1.500025\n-200,0,0,\n")
    .starts_with("line 3: field_t: ")
}

type Blanks = Int where 0 <= it <= 3
type Mistake = renamed_column | dropped_name | repeated_name | bad_cell | extra_cell

test "wherever one line is spoiled, the refusal names that line" (
  is_pockets: Bool,
  mistake: Mistake,
  column: u8,
  row: Bool,
  blanks: [Blanks; 3],
  has_returns: Bool,
) {
  lines: List<Text> = if is_pockets {
    [pocket_columns.trim(), "A,1,350,0,0,9,0", "A,2,350,0,50,9,0"]
  } else {
    [reading_columns.trim(), "0,0,1,1.5", "0,0,2,1.5"]
  }

  spoiled = if mistake is :bad_cell | :extra_cell {
    if row { 1 } else { 2 }
  } else {
    0
  }

  var cells = lines[spoiled].split(',').map(cell => "{cell}")
  at = Int(column) % cells.size
  match mistake {
    :renamed_column => cells[at] = "notes"
    :dropped_name => _ = cells.remove(at)
    :repeated_name => cells.push(cells[at].upper_ascii())
    :bad_cell => cells[at] = ""
    :extra_cell => cells.insert(at, "1")
  }

  end = if has_returns { "\r\n" } else { "\n" }
  var text = "", line = 0
  for index, good in lines {
    text.add(end.repeat(blanks[index]))
    if index == spoiled { line = text.count("\n") + 1 }
    text.add((if index == spoiled { cells.join(",") } else { good }) + end)
  }

  expect (if is_pockets { pockets_refusal(text) } else { readings_refusal(text) }).starts_with(
    "line {line}: "
  )
}
