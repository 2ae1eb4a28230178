// Values that several modules' tests share.
import csv
import time { Date }
import ./amounts { Rate }
import ./breaks { Break, Scale }
import ./cargo { Piece }
import ./incoterms { Incoterm, find_incoterm }
import ./periods { Period }
import ./tariffs { Lane, Tariff }

// A day in January 2027.
pub fn jan(day: Int) -> Date { Date.of(2027, 1, day) else panic("January has that day") }

pub fn days(from: Int, to: Int) -> Period { Period { from: jan(from), to: jan(to) } }

pub const flight = Lane { carrier: "Skyway", mode: :air, from: "PVG", to: "FRA" }

// A tariff with one rate for each kg, at which a cubic meter weighs 100 kg.
pub fn flat_tariff(lane: Lane, valid: Period, rate: Rate) -> Tariff {
  Tariff {
    lane,
    valid,
    currency: "USD",
    volumetric: :kg_per_m3(100),
    freight: Scale { allow_heavier_break: false, breaks: [Break { from_kg: 0, rate }] },
  }
}

pub const truck = Lane { carrier: "Haulier", mode: :road, from: "FRA", to: "Mainz" }

// It weighs 50 kg, and takes up a cubic meter.
pub const crate = Piece { weight_kg: 50, length_cm: 100, width_cm: 100, height_cm: 100 }

pub const incoterm_file: Str = embed "../examples/incoterms.csv"

pub fn incoterm_rows() -> List<Incoterm> { csv.decode<Incoterm>(incoterm_file, ',') }
pub fn incoterm(term: Str) -> Incoterm { find_incoterm(incoterm_rows(), term) }
