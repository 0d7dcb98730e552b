// The readings so far as figures, for anyone who can't use the charts or wants to do the sums.
import fields
import icons { Icon }
import extra/data_table
import widgets/dialog
import ../rules/gauges { milliamps }
import ../rules/walk { Sight }
import ../session

pub data Entry { meter: Int, signal: Int, current: Int, depth: Int }
pub Entry is fields.Fields

pub view Logbook(sight: Sight, ...button) {
  var is_open = false

  fn open() {
    session.pause()
    @is_open = true
  }

  <button aria-label="Logbook" data-tip="Logbook" on.click={open()} ...>
    <Icon name={icons.notebook_text}/>
  </button>
  if @is_open {
    <dialog.Sheet
      side={:right}
      class="light"
      aria-label="Readings so far"
      on.close={@is_open = false}
    >
      <div class="stack">
        <div class="row">
          <h2>"Readings so far"</h2>
          <button class="end" on.click={@is_open = false}>"Close"</button>
        </div>
        <Entries sight={sight}/>
      </div>
    </dialog.Sheet>
  }
}

fn entries_of(sight: Sight) -> List<Entry> {
  List.filled_by(sight.readings.size, meter => {
    reading = sight.readings[meter]
    Entry { meter, signal: reading.signal, current: reading.current, depth: reading.depth }
  })
}

view Entries(sight: Sight) {
  live columns = [
    data_table.column("meter", "At", width: 56, numeric: true),
    data_table.column("signal", "Signal", width: 80, numeric: true),
    data_table.column("current", "Current", width: 88, numeric: true),
    data_table.column("depth", "Depth", width: 72, numeric: true),
  ]
  live table = data_table.table(
    entries_of(sight),
    entry => "{entry.meter}",
    @columns,
    default_sort: "-meter",
    is_paged: false,
  )

  <data_table.Table table={@table} label="Readings" cards={false} style.max-height="80dvh">
    view cell(entry, field) {
      match field {
        "meter" => "{entry.meter} m"
        "current" => "{milliamps(entry.current)}"
        "depth" => "{entry.depth} cm"
        else => "{@table.cell_text(entry, field)}"
      }
    }
  </data_table.Table>
}
