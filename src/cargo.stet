// What is shipped, and the weight that a tariff charges for it.
import json { Json }
import ./amounts { Kg, PositiveKg, TooLarge, fits }

pub type Cm = Decimal(2)
type Length = Cm where it > 0, "must be above 0"
type PositiveInt = Int where it > 0, "must be above 0"
pub type Density = Decimal(3)
type PositiveDensity = Density where it > 0, "must be above 0"

// Twelve places hold the product of three Cm exactly.
pub type CubicMeters = Decimal(12)
pub type Volume = CubicMeters where it > 0

// A number of identical packages. The weight is that of each one.
pub data Piece {
  count: PositiveInt = 1,
  weight_kg: PositiveKg,
  length_cm: Length,
  width_cm: Length,
  height_cm: Length,
}

pub Piece is Json

pub type Pieces = List<Piece> where it.size > 0, "must have at least one piece"

// The totals of a shipment's pieces.
pub data Cargo { weight: PositiveKg, volume: Volume }

// How a tariff converts volume to weight. Airlines publish a divisor, such as 6000 cm³ for each kg,
// which no decimal density equals.
pub type Factor = cm3_per_kg(PositiveInt) | kg_per_m3(PositiveDensity)

pub Factor is Json

fn times(a: Int, b: Int) -> Int { a.checked_mul(b) else fail TooLarge {} }

pub spec fn Piece.exact_volume(self) -> Int {
  @count * @length_cm.units * @width_cm.units * @height_cm.units
}

pub spec fn Cargo.is_total_of(self, pieces: [Piece]) -> Bool {
  @weight.units == pieces.sum(piece => piece.count * piece.weight_kg.units)
    and @volume.units == pieces.sum(piece => piece.exact_volume())
}

pub spec fn totals_fit(pieces: [Piece]) -> Bool {
  fits(pieces.sum(piece => piece.count * piece.weight_kg.units))
    and fits(pieces.sum(piece => piece.exact_volume()))
}

pub fn measure(pieces: Pieces) -> Cargo {
  claim succeeds == totals_fit(pieces)
  claim if succeeds { result.is_total_of(pieces) }

  var grams = 0, volume = 0
  for piece in pieces {
    grams = grams.checked_add(times(piece.count, piece.weight_kg.units)) else fail TooLarge {}
    length = times(piece.count, piece.length_cm.units)
    space = times(times(length, piece.width_cm.units), piece.height_cm.units)
    volume = volume.checked_add(space) else fail TooLarge {}
  }

  Cargo { weight: Kg.units(grams), volume: CubicMeters.units(volume) }
}

// Whether this many grams are at least the exact, unrounded volumetric weight.
pub spec fn covers_volume(grams: Int, volume: Volume, factor: Factor) -> Bool {
  match factor {
    :cm3_per_kg(divisor) => grams * divisor * 1000 >= volume.units
    :kg_per_m3(density) => grams * 1_000_000_000_000 >= volume.units * density.units
  }
}

pub spec fn Cargo.volumetric_grams(self, factor: Factor) -> Int {
  match factor {
    :cm3_per_kg(divisor) => @volume.units.ceil_div(divisor * 1000)
    :kg_per_m3(density) => (@volume.units * density.units).ceil_div(1_000_000_000_000)
  }
}

pub spec fn Cargo.is_volumetric(self, grams: Int, factor: Factor) -> Bool {
  covers_volume(grams, @volume, factor) and not covers_volume(grams - 1, @volume, factor)
}

// The volume as a weight, rounded up to a gram.
pub fn Cargo.volumetric_weight(self, factor: Factor) -> Kg {
  claim succeeds == fits(@volumetric_grams(factor))
  claim if succeeds { result.units == @volumetric_grams(factor) }
  claim if succeeds { @is_volumetric(result.units, factor) }

  grams = match factor {
    :cm3_per_kg(divisor) => @volume.units.ceil_div(1000).ceil_div(divisor)
    :kg_per_m3(density) => {
      @volume.units.mul_div(density.units, 1_000_000_000_000, :ceiling) else fail TooLarge {}
    }
  }

  Kg.units(grams)
}

// Whether `grams` is the first multiple of `step` that covers both the weight and the volume.
pub spec fn Cargo.is_chargeable(self, grams: Int, factor: Factor, step: PositiveKg) -> Bool {
  lighter = grams - step.units
  grams % step.units == 0
    and grams >= @weight.units
    and covers_volume(grams, @volume, factor)
    and (lighter < @weight.units or not covers_volume(lighter, @volume, factor))
}

// The chargeable weight, however large it is.
pub spec fn Cargo.chargeable_grams(self, factor: Factor, step: PositiveKg) -> Int {
  claim result >= @volumetric_grams(factor)

  max(@weight.units, @volumetric_grams(factor)).ceil_div(step.units) * step.units
}

// The greater of the actual and the volumetric weight, rounded up to a multiple of `step`.
pub fn Cargo.chargeable_weight(self, factor: Factor, step: PositiveKg) -> PositiveKg {
  claim succeeds == fits(@chargeable_grams(factor, step))
  claim if succeeds { @is_chargeable(result.units, factor, step) }
  claim if succeeds { result.units == @chargeable_grams(factor, step) }

  greater = max(@weight, @volumetric_weight(factor))
  Kg.units(times(greater.units.ceil_div(step.units), step.units))
}
