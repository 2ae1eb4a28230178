// Who pays each kind of cost. No term is built in: they all come from the user's table.
import csv
import ./names { NonBlank }

// A cell of the table. The seller and the buyer each pay half of a cost that's shared.
pub type Payer = seller | buyer | shared

pub type Cost =
  | export_clearance
  | pre_carriage
  | origin_terminal
  | loading
  | main_carriage
  | insurance
  | destination_terminal
  | import_clearance
  | on_carriage
  | unloading

// A row of the table. It has a payer for every cost, so no charge can be left without one.
pub data Incoterm {
  term: NonBlank,  // It isn't a Name, since a trimmed cell may still end with a no-break space.
  export_clearance: Payer,
  pre_carriage: Payer,
  origin_terminal: Payer,
  loading: Payer,
  main_carriage: Payer,
  insurance: Payer,
  destination_terminal: Payer,
  import_clearance: Payer,
  on_carriage: Payer,
  unloading: Payer,
}

pub Incoterm is csv.Csv

pub fn Incoterm.payer(self, cost: Cost) -> Payer {
  claim result
    == [
      @export_clearance,
      @pre_carriage,
      @origin_terminal,
      @loading,
      @main_carriage,
      @insurance,
      @destination_terminal,
      @import_clearance,
      @on_carriage,
      @unloading,
    ][Int(cost)]

  match cost {
    :export_clearance => @export_clearance
    :pre_carriage => @pre_carriage
    :origin_terminal => @origin_terminal
    :loading => @loading
    :main_carriage => @main_carriage
    :insurance => @insurance
    :destination_terminal => @destination_terminal
    :import_clearance => @import_clearance
    :on_carriage => @on_carriage
    :unloading => @unloading
  }
}

pub data NoSingleRow { term: Text, rows: Size }

NoSingleRow is Shown {
  fn text(self) -> Text {
    "has {if @rows == 0 { "no row" } else { "{@rows} rows" }} for {@term}"
  }
}

pub fn find_incoterm(rows: [Incoterm], term: Str) -> Incoterm {
  claim succeeds == (rows.count(row => row.term == term) == 1)
  claim if succeeds { rows.has(result) and result.term == term }

  matches = rows.filter(row => row.term == term)
  [only] = matches else fail NoSingleRow { term, rows: matches.size }
  only
}
