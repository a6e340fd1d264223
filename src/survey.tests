const reading_columns = "x_mm,y_mm,z_mm,field_t\n"
const pocket_columns = "tray,pocket,x_mm,y_mm,z_mm,capacity,plates\n"

fn readings_refusal(text: Str) -> Text {
  _ = parse_readings(text) catch e { return "{e}" }
  "accepted"
}

fn pockets_refusal(text: Str) -> Text {
  _ = parse_pockets(text) catch e { return "{e}" }
  "accepted"
}

test "readings are found by column name, whatever the order, case and spacing" {
  text = "\u{feff}Field_T, probe, z_mm, y_mm, x_mm\r\n1.5, a, 3, 2, 1\r\n\r\n1.501,b,-2e2,0,0\r\n"
  expect parse_readings(text) == [
    Reading { position: vectors.vec3(1.0, 2.0, 3.0), field: 1.5 },
    Reading { position: vectors.vec3(0.0, 0.0, -200.0), field: 1.501 },
  ]
}

test "readings that can't be right are refused" {
  expect readings_refusal("") == "a spread needs at least two readings"
  expect readings_refusal("{reading_columns}0,0,1,1.5") == "a spread needs at least two readings"
  expect readings_refusal("{reading_columns}0,0,1,1.5\n0,0,2,{each("0", "-1.5", "63.87")}")
    == "line 3: field_t: must be from 0.001 to 50 tesla"
  expect readings_refusal("{reading_columns}0,0,1,1.5\n0,0,{each("nan", "inf", "1e999", "")},1.5")
    .contains("z_mm")
}

test "a pocket is read with its gradient, if there is one" {
  pocket = Pocket {
    tray: "A",
    name: "1",
    position: vectors.vec3(350.0, 0.0, -50.0),
    capacity: 9,
    plates: 2,
  }

  expect parse_pockets("{pocket_columns}A,1,350,0,-50,9,2") == [pocket]
  expect parse_pockets("gradient_t_per_m,{pocket_columns}-1.5,A,1,350,0,-50,9,2")
    == [Pocket { ..pocket, gradient: -1.5 }]
}

test "pockets that can't be right are refused" {
  expect pockets_refusal(pocket_columns) == "there are no pockets"
  expect pockets_refusal("{pocket_columns}A,1,350,0,0,9,10")
    == "line 2: the pocket has more plates than its capacity"
  expect pockets_refusal("{pocket_columns}A,1,350,0,0,9,0\nB,1,0,350,0,9,0\nA, 1,350,0,50,9,0")
    == "line 4: this pocket is already on line 2"
  expect pockets_refusal("gradient_t_per_m,{pocket_columns}1,A,1,350,0,0,9,0\n,A,2,350,0,50,9,0")
    == "line 3: give a gradient for every pocket or for none"
  expect pockets_refusal("{pocket_columns} ,1,350,0,0,9,0").contains("can't be blank")
}

test "the plates in a pocket have to be given, as a whole number" {
  expect pockets_refusal("{pocket_columns}A,1,350,0,0,9,{each("-1", "1.5", "")}").contains("plates")
  expect pockets_refusal("tray,pocket,x_mm,y_mm,z_mm,capacity\nA,1,350,0,0,9").contains("plates")
}

expect readings_refusal("{reading_columns}0,0,1,\"1.5") == "line 2: a quote isn't closed"
