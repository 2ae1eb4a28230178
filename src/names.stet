// The names of carriers, places, routings and surcharges, which match only if they're spelled
// alike.

pub type Name = Text where not it.is_blank(), "can't be blank"

pub fn are_distinct(names: [Name]) -> Bool { Set.of(names).size == names.size }
