// Who pays each kind of cost. No term is built in: they all come from the user's table.
import csv
import ./names { Name }

pub type Party = seller | buyer

pub type Cost =
  | export_clearance
  | pre_carriage
  | origin_terminal
  | loading
  | main_carriage
  | insurance
  | destination_terminal
  | import_clearance
  | on_carriage
  | unloading

// A row of the table. It has a party for every cost, so no charge can be left without a payer.
pub data Incoterm {
  term: Name,
  export_clearance: Party,
  pre_carriage: Party,
  origin_terminal: Party,
  loading: Party,
  main_carriage: Party,
  insurance: Party,
  destination_terminal: Party,
  import_clearance: Party,
  on_carriage: Party,
  unloading: Party,
}

pub Incoterm is csv.Csv

pub fn Incoterm.payer(self, cost: Cost) -> Party {
  claim result
    == [
      @export_clearance,
      @pre_carriage,
      @origin_terminal,
      @loading,
      @main_carriage,
      @insurance,
      @destination_terminal,
      @import_clearance,
      @on_carriage,
      @unloading,
    ][Int(cost)]

  match cost {
    :export_clearance => @export_clearance
    :pre_carriage => @pre_carriage
    :origin_terminal => @origin_terminal
    :loading => @loading
    :main_carriage => @main_carriage
    :insurance => @insurance
    :destination_terminal => @destination_terminal
    :import_clearance => @import_clearance
    :on_carriage => @on_carriage
    :unloading => @unloading
  }
}

pub data NoSingleRow { term: Text, rows: Size }

NoSingleRow is Shown {
  fn text(self) -> Text {
    "has {if @rows == 0 { "no row" } else { "{@rows} rows" }} for {@term}"
  }
}

pub fn find_incoterm(rows: [Incoterm], term: Str) -> Incoterm {
  claim succeeds == (rows.count(row => row.term == term) == 1)
  claim if succeeds { rows.has(result) and result.term == term }

  matches = rows.filter(row => row.term == term)
  [only] = matches else fail NoSingleRow { term, rows: matches.size }
  only
}
