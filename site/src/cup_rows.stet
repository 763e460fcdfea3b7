// A banquet's cups, as the ticket lists them.
import fields
import extra/data_table
import ./aim
import ./current
import ./rules/pan { letter_of }
import ./rules/round { Round }

data Row { index: Int, cup: Text, needs: Text, ideal: Int, got: Int? }
Row is fields.Fields

const columns: List<data_table.Column> = [
  data_table.column("cup", "Cup", sortable: false),
  data_table.column("needs", "Needs", sortable: false),
  data_table.column("ideal", "Ideal", sortable: false),
  data_table.column("got", "Got", sortable: false),
  data_table.column("shot", "Last filled by", sortable: false, has_data: false),
]

fn rows_of(round: Round) -> List<Row> {
  List.filled_by(round.dish.pan.cups.size, index => {
    order = round.dish.pan.cups[index].order
    Row {
      index,
      cup: letter_of(index),
      needs: order.label(),
      ideal: order.ideal,
      got: round.griddle.doughs[index],
    }
  })
}

pub view CupRows() {
  live rows = rows_of(current.round)
  live table = data_table.table(@rows, row => row.cup, columns)

  <data_table.Table table={@table} label="The cups" cards={false} class="cups">
    view cell(row, field) {
      match field {
        "cup" => <b>{row.cup}</b>
        "got" => if row.got is some(got) {
          <b class="got">"{got}"</b>
        } else {
          <span class="open">"open"</span>
        }
        "shot" => <Recall cup={row.index}/>
        else => "{@table.cell_text(row, field)}"
      }
    }
  </data_table.Table>
}

view Recall(cup: Int) {
  some(shot) = current.round.fillers.get(cup) else return

  if shot is some(kept) {
    dials = "{kept.size}, {kept.angle}°, {kept.power}%"
    <button
      aria-label="Set the dials for {letter_of(cup)} to {dials}"
      title="Set the size, aim and power to these"
      on.click={aim.set_shot(kept)}
    >
      {dials}
    </button>
  }
}
