// The slivers as a table, in centimeters.
import fields { Fields }
import extra/data_table
import ../rules/puzzle { Puzzle }
import ../rules/slivers { loans }

data Entry is Fields { place: Int, name: Text, gives: F64, gets: F64, sliver: F64, height: F64 }

fn entries(puzzle: Puzzle) -> List<Entry> {
  var rows = List<Entry>()
  for index, loan in loans(puzzle) {
    rows.push(Entry {
      place: index + 1,
      name: puzzle.design.name_of(loan.id),
      gives: F64(loan.gives) / 10.0,
      gets: F64(loan.gets) / 10.0,
      sliver: F64(loan.sliver()) / 10.0,
      height: F64(loan.height_after()) / 10.0,
    })
  }

  rows
}

pub view Ledger(puzzle: Puzzle) {
  live columns = [
    data_table.column("name", "Pupil"),
    data_table.column("gives", "Hands on", numeric: true),
    data_table.column("gets", "Gets back", numeric: true),
    data_table.column("sliver", "So lends", numeric: true),
    data_table.column("height", "New height", numeric: true),
  ]
  live table = data_table.table(entries(puzzle), entry => "{entry.place}", @columns)

  <data_table.Table table={@table} label="What each pupil lends, in centimeters" cards={false}/>
}
