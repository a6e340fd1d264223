import cli
import io
import ./magnet { Magnet }
import ./plate { Plate, Positive }
import ./prices { Price, Prices }
import ./report { report }
import ./search { find_plan }
import ./survey

// Chooses how many iron plates go in each pocket of an imaging magnet, to even out its field.
data Options {
  // CSV of x_mm, y_mm, z_mm and field_t
  readings: cli.File,
  // CSV of tray, pocket, x_mm, y_mm, z_mm, capacity, plates and, if known, gradient_t_per_m
  pockets: cli.File,

  plate_volume: Positive,       // the volume of one plate, in cubic mm
  saturation: Positive = 2.15,  // the iron's saturation, in tesla
  iron_price: Price = 1.0,      // the ppm that adding a kilogram has to gain
  rework_price: Price = 0.01,   // the ppm that opening a pocket has to gain
}

Options is cli.Cli {
  readings as "READINGS",
  pockets as "POCKETS",
  plate_volume as "--plate-volume MM3",
  saturation as "--saturation TESLA",
  iron_price as "--iron-price PPM",
  rework_price as "--rework-price PPM"
}

// A reason to give no plan.
type Refusal { message: LogLine }

fn read_text(path: Path) -> Text {
  io.read_text(path) catch e { fail Refusal { message: "{e}" } }
}

fn read_magnet(options: Options) -> Magnet {
  readings_text = read_text(options.readings.path())
  readings = survey.parse_readings(readings_text) catch e {
    fail Refusal { message: "{options.readings}: {e}" }
  }

  pockets_text = read_text(options.pockets.path())
  pockets = survey.parse_pockets(pockets_text) catch e {
    fail Refusal { message: "{options.pockets}: {e}" }
  }

  plate = Plate { volume: options.plate_volume, saturation: options.saturation }
  Magnet(readings, pockets, plate) catch e { fail Refusal { message: "{e}" } }
}

fn run(options: Options) {
  magnet = read_magnet(options)
  prices = Prices { iron: options.iron_price, rework: options.rework_price }
  plan = find_plan(magnet, prices) catch e {
    // Leaving the trays alone always meets the constraints, so only rounding errors lead here.
    fail Refusal { message: "the linear program lost accuracy ({e}): try a higher --iron-price" }
  }

  io.write_stdout(report(plan)) catch e { fail Refusal { message: "the plan was cut short: {e}" } }
}

fn main() -> u8 {
  options = cli.read<Options>("shim") catch e { return cli.report(e) }
  run(options) catch refusal { return io.report(1, "shim: {refusal.message}") }
  0
}
