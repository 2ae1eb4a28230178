import ./samples { incoterm, incoterm_rows }

fn sellers_costs(row: Incoterm) -> Text {
  Cost.all.filter(cost => row.payer(cost) == :seller).map(cost => cost.name).join(" ")
}

test "each cost is read from the column of its own name" {
  sellers = each(Cost.all)
  header = Cost.all.map(cost => cost.name).join(",")
  cells = Cost.all.map(cost => if cost == sellers { "seller" } else { "buyer" }).join(",")
  rows = csv.decode<Incoterm>("{header},term\n{cells},X\n", ',')
  expect sellers_costs(find_incoterm(rows, "X")) == sellers.name
}

test "the example table has the familiar terms" {
  origin = "export_clearance pre_carriage origin_terminal loading"
  expect sellers_costs(incoterm("EXW")) == ""
  expect sellers_costs(incoterm("FOB")) == origin
  expect sellers_costs(incoterm("CIF")) == "{origin} main_carriage insurance"
  expect sellers_costs(incoterm("DAP"))
    == "{origin} main_carriage insurance destination_terminal on_carriage"
}

test "and the other seven" {
  origin = "export_clearance pre_carriage origin_terminal loading"
  arrived = "{origin} main_carriage insurance destination_terminal"
  expect sellers_costs(incoterm("FCA")) == "export_clearance pre_carriage"
  expect sellers_costs(incoterm("FAS")) == "export_clearance pre_carriage origin_terminal"
  expect sellers_costs(incoterm(each("CFR", "CPT"))) == "{origin} main_carriage"
  expect sellers_costs(incoterm("CIP")) == "{origin} main_carriage insurance"
  expect sellers_costs(incoterm("DPU")) == "{arrived} on_carriage unloading"
  expect sellers_costs(incoterm("DDP")) == "{arrived} import_clearance on_carriage"
}

test "a term needs just one row" {
  rows = incoterm_rows()
  expect find_incoterm(rows, "DDU") fails NoSingleRow { term: "DDU", rows: 0 }
  expect find_incoterm(rows + rows, "FOB") fails NoSingleRow { term: "FOB", rows: 2 }
}
