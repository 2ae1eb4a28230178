fn leg(from: Str, to: Str, departs: Str = "2027-01-10") -> Text {
  lane = json.object().put("carrier", "C").put("mode", "sea").put("from", from).put("to", to)
  "\{\"lane\": {lane.finish()}, \"departs\": \"{departs}\"}"
}

fn routing(name: Str, legs: [Text]) -> Text {
  "\{\"name\": \"{name}\", \"legs\": [{legs.join(", ")}]}"
}

// Returns why a shipment with these routings is refused, or "accepted".
fn verdict(routings: [Text]) -> Text {
  pieces = `[{"weight_kg": 1, "length_cm": 1, "width_cm": 1, "height_cm": 1}]`
  text = "\{\"currency\": \"USD\", \"pieces\": {pieces}, \"routings\": [{routings.join(", ")}]}"
  _ = json.decode_strict<Shipment>(text) catch e { return "{e.path}: {e.reason}" }
  "accepted"
}

test "routings may take different ways between the same places" {
  direct = routing("direct", [leg("A", "C")])
  expect verdict([direct, routing("by B", [leg("A", "B"), leg("B", "C")])]) == "accepted"
}

test "legs have to join up, in place and in time" {
  expect verdict([routing("x", [])]) == "routings[0].legs: must have at least one leg"
  expect verdict([routing("x", [leg("A", "B"), leg("C", "D")])])
    == "routings[0].legs: must each start where the one before ends"
  expect verdict([routing("x", [leg("A", "B"), leg("B", "C", "2027-01-09")])])
    == "routings[0].legs: can't depart before the leg before"
}

test "routings have to be comparable" {
  direct = routing("direct", [leg("A", "C")])
  expect verdict([]) == "routings: must have at least one routing"
  expect verdict([direct, direct]) == "routings: must have different names"
  expect verdict([direct, routing("short", [each(leg("A", "B"), leg("B", "C"))])])
    == "routings: must all start at one place, and all end at one place"
}
