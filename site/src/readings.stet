// The table of a jar's readings, from which a wrong one can be removed.
import browser
import fields
import icons { Icon }
import extra/data_table
import ./jar { Jar }
import ./state
import ./words { growth, time_and_day }

data Row { at: Int, time: Text, height: Text, rise: Text }
pub Row is fields.Fields

fn remove(stage: Int, at: Int) {
  state.change_batch(it => if edit it.begun is some(bake) { bake.remove_reading(stage, at) })
}

// Opens the list, and takes her to it.
pub fn show_readings() {
  document.element("details#readings-list").open = true
  Window.focus("readings")
  Window.scroll_to("readings")
}

pub view Readings(jar: Jar) {
  live rows = jar.readings.map(reading => Row {
    at: reading.at,
    time: time_and_day(reading.at, state.now, state.hours.zone),
    height: "{reading.height} mm",
    rise: growth(jar.marks?.percent_of(reading.height) else 0),
  })

  live columns = [
    data_table.column("time", "Time", sortable: false, cell_class: "wrap"),
    data_table.column("height", "Height", sortable: false, numeric: true),
    data_table.column("rise", "Rise", sortable: false, numeric: true),
    data_table.actions_column("Remove"),
  ]
  live table = data_table.table(@rows, row => "{row.at}", @columns, is_paged: false)

  <details id="readings-list">
    <summary id="readings">{jar.readings.size.with_noun("reading", "readings")}</summary>
    <data_table.Table table={@table} label="Readings" cards={false} style.max-height="24rem">
      view cell(row, field) {
        if field == "actions" {
          <button
            class="ghost icon small"
            aria-label="Remove the reading of {row.height}"
            on.click={remove(jar.stage, row.at)}
          >
            <Icon name={icons.x}/>
          </button>
        } else {
          {@table.cell_text(row, field)}
        }
      }
    </data_table.Table>
  </details>
}
