// A picture of the broods' past and outlook, and a table of what the birds made of each.
import fields
import extra/data_table
import widgets/dialog
import ../chronicle { Chronicle }
import ../readings
import ../rules/almanac { Emergence }
import ./history { History }

// The Brood column shows the numeral, and sorts by the number.
pub data Entry {
  year: Int,
  brood: Int,
  numeral: Text,
  came_up: Int,
  eaten: Int,
  percent_lived: Int,
}

pub Entry is fields.Fields

fn Entry.of(emergence: Emergence) -> Entry {
  Entry {
    year: emergence.brood.summer,
    brood: emergence.brood.number(),
    numeral: emergence.brood.numeral(),
    came_up: emergence.size(),
    eaten: emergence.eaten,
    percent_lived: (emergence.size() - emergence.eaten) * 100 / emergence.size(),
  }
}

pub view Almanac(year: Int, on.close) {
  // Both stay as they were when the almanac was opened, so that they can be read at any speed.
  var picture = Chronicle.of(year, readings.almanac, readings.upsets, readings.outlook)
  var entries = readings.almanac.map(Entry.of).reversed()
  live columns = [
    data_table.column("year", "Year"),
    data_table.column("brood", "Brood"),
    data_table.column("came_up", "Came up", numeric: true),
    data_table.column("eaten", "Eaten", numeric: true),
    data_table.column("percent_lived", "Lived", numeric: true),
  ]
  live table =
    data_table.table(@entries, entry => "{entry.year} {entry.brood}", @columns, is_paged: false)

  <dialog.Dialog aria-label="Almanac" class="almanac" on.close={on.close()}>
    <h2>"Almanac"</h2>
    <History chronicle={@picture}/>
    <data_table.Table
      table={@table}
      label="Past emergences"
      cards={false}
      style.max-height="max(30vh, 12rem)"
    >
      view cell(entry, field) {
        match field {
          "year" => "{entry.year}"
          "came_up" => "{entry.came_up.with_commas()}"
          "eaten" => "{entry.eaten.with_commas()}"
          "percent_lived" => "{entry.percent_lived}%"
          else => "{entry.numeral}"
        }
      }
    </data_table.Table>
    <footer><button on.click={on.close()}>"Close"</button></footer>
  </dialog.Dialog>
}
