import cli
import io
import ./harmonics { Degree, Harmonics, Order }
import ./magnet { Magnet }
import ./plate { Plate, Positive }
import ./prices { Price, Prices }
import ./report { report }
import ./search { find_plan }
import ./stated { Stated }
import ./survey { Pocket, Reading }

// A smaller plate is a speck, so its volume is in cubic meters by mistake.
type Volume = F64 where it >= 0.001 and it.is_finite(), "must be 0.001 cubic mm or more"

// No alloy of iron reaches 2.5 T, so a figure above this range is in mT or gauss by mistake.
type Saturation = F64 where 0.0 < it <= 5.0, "must be above 0 and at most 5 tesla"

// Chooses how many iron plates go in each pocket of an imaging magnet, to even out its field.
data Options {
  // CSV of x_mm, y_mm, z_mm and field_t
  readings: cli.File,
  // CSV of tray, pocket, x_mm, y_mm, z_mm, capacity, plates and, if known, gradient_t_per_m
  pockets: cli.File,

  plate_volume: Volume,           // the volume of one plate, in cubic mm
  saturation: Saturation = 2.15,  // the iron's saturation, in tesla
  iron_price: Price = 1.0,        // the ppm that adding a kilogram has to gain
  rework_price: Price = 0.01,     // the ppm that opening a pocket has to gain

  nominal_field: Positive?,    // refuse readings over 10% from this field, in tesla
  sphere_diameter: Positive?,  // refuse a sphere of readings over 10% from this size, in mm

  degree: Degree?,  // shim the whole sphere, by a fit of harmonics up to this degree
  order: Order?,    // the fit's highest order, which is its degree by default

  max_pull: Positive?,  // the most that a seated tray may be pulled, in newtons
}
  where order is none or degree is not none, "--order needs --degree",
    (order else 0) <= (degree else 0), "--order can't be above --degree"

Options is cli.Cli {
  readings as "READINGS",
  pockets as "POCKETS",
  plate_volume as "--plate-volume MM3",
  saturation as "--saturation TESLA",
  iron_price as "--iron-price PPM",
  rework_price as "--rework-price PPM",
  nominal_field as "--nominal-field TESLA",
  sphere_diameter as "--sphere-diameter MM",
  degree as "--degree N",
  order as "--order M",
  max_pull as "--max-pull NEWTONS"
}

fn Options.stated(self) -> Stated { Stated { field: @nominal_field, diameter: @sphere_diameter } }

// Whatever is printed is the report of the plan for the command line's magnet, prices and
// pull limit. That limit is in newtons, so it's only ever held against known gradients.
claim before io.write_stdout(printed) {
  any cli.read<Options>(_, _, _, _, _) returned options {
    any read_magnet(given) returned magnet {
      any find_plan(_, prices, _) returned plan {
        any report(reported) returned text {
          identical(given, options)
            and prices.iron == options.iron_price
            and prices.rework == options.rework_price
            and identical(plan.magnet, magnet)
            and identical(plan.max_pull, options.max_pull)
            and (options.max_pull is none or magnet.has_gradients())
            and identical(reported, plan)
            and printed == text.bytes
        }
      }
    }
  }
}

claim never uses Stdout except [io.write_stdout, cli.read, cli.report]

// A reason to give no plan.
type Refusal { message: LogLine }

fn read_text(path: Path) -> Text {
  io.read_text(path) catch e { fail Refusal { message: "{e}" } }
}

fn read_readings(file: cli.File) -> List<Reading> {
  claim if succeeds {
    any io.read_text(path, _) returned text {
      any survey.parse_readings(parsed) returned readings {
        path == file.path() and parsed == text and identical(result, readings)
      }
    }
  }

  text = read_text(file.path())
  survey.parse_readings(text) catch e { fail Refusal { message: "{file}: {e}" } }
}

fn read_pockets(file: cli.File) -> List<Pocket> {
  claim if succeeds {
    any io.read_text(path, _) returned text {
      any survey.parse_pockets(parsed) returned pockets {
        path == file.path() and parsed == text and identical(result, pockets)
      }
    }
  }

  text = read_text(file.path())
  survey.parse_pockets(text) catch e { fail Refusal { message: "{file}: {e}" } }
}

fn read_magnet(options: Options) -> Magnet {
  claim if succeeds {
    any read_readings(readings_file) returned readings {
      any read_pockets(pockets_file) returned pockets {
        readings_file.path() == options.readings.path()
          and pockets_file.path() == options.pockets.path()
          and result.is_made_from(readings, pockets)
          and options.stated().agrees_with(readings)
      }
    }
  }

  claim if succeeds {
    result.plate.volume == options.plate_volume and result.plate.saturation == options.saturation
  }

  // There's a fit just when one was asked for, and it's the one that was asked for.
  claim if succeeds { (result.fit is none) == (options.degree is none) }
  claim if succeeds and result.fit is some(fit) and options.degree is some(degree) {
    fit.harmonics.degree == degree
      and fit.harmonics.order == (options.order else degree)
      and result.is_estimated_from(fit)
  }

  readings = read_readings(options.readings)
  pockets = read_pockets(options.pockets)
  options.stated().check(readings) catch e { fail Refusal { message: "{options.readings}: {e}" } }

  plate = Plate { volume: options.plate_volume, saturation: options.saturation }
  magnet = Magnet(readings, pockets, plate) catch e { fail Refusal { message: "{e}" } }

  degree = options.degree else return magnet
  harmonics = Harmonics { degree, order: options.order else degree }
  magnet.with_fit(harmonics) catch e { fail Refusal { message: "{e}" } }
}

fn run(options: Options) {
  magnet = read_magnet(options)
  if options.max_pull is not none and not magnet.has_gradients() {
    fail Refusal { message: "{options.pockets}: --max-pull needs each pocket's gradient_t_per_m" }
  }

  prices = Prices { iron: options.iron_price, rework: options.rework_price }
  plan = find_plan(magnet, prices, options.max_pull) catch e {
    // Leaving the trays alone always meets the constraints, so only rounding errors lead here.
    fail Refusal { message: "the linear program lost accuracy ({e}): try a higher --iron-price" }
  }

  io.write_stdout(report(plan)) catch e { fail Refusal { message: "the plan was cut short: {e}" } }
}

fn main() -> u8 {
  claim io.write_stdout.calls.size <= 1
  claim (result == 0) == (io.write_stdout returned _)

  options = cli.read<Options>("shim") catch e { return cli.report(e) }
  run(options) catch refusal { return io.report(1, "shim: {refusal.message}") }
  0
}
