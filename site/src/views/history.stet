// The logbook as a whole, and the part of it that's about one member or tool.
import fields
import time
import extra/data_table { DataTable }
import ../rules/logbook { Entry, Topic }
import ../rules/words
import ../state
import ./layout { Layout }

const recent_count = 6

data Row { serial: Int, date: time.Date, topic: Topic, text: Text }
Row is fields.Fields

view Logbook() at "/logbook" in Layout {
  live columns = [
    data_table.column("text", "What happened", sortable: false, cell_class: "wrap"),
    data_table.column("topic", "Topic", filter: true),
    data_table.column("date", "Date"),
  ]
  live rows = state.open_library.log.reversed().map(row_for)
  live table = data_table.table(@rows, row => "{row.serial}", @columns)

  <title>"Logbook · Lending Desk"</title>
  <header>
    <hgroup>
      <h1>"Logbook"</h1><p>"What volunteers did and what the desk decided, newest first."</p>
    </hgroup>
  </header>
  <div class="panel">
    <DataTable table={@table} label="Logbook" empty="Nothing has happened yet.">
      view cell(row, field) {
        if field == "date" {
          {words.date(row.date.day_number(), "%b %-d, %Y")}
        } else {
          {@table.cell_text(row, field)}
        }
      }
    </DataTable>
  </div>
}

fn row_for(entry: Entry) -> Row {
  date = time.Date.from_day_number(entry.day)
  Row { serial: entry.serial, date, topic: entry.note.topic, text: entry.note.text }
}

pub view Lately(entries: [Entry]) {
  if entries.is_empty() { return }
  <section class="panel lately">
    <h2>"Lately"</h2>
    <ul class="rows">
      for entry in entries[max(0, entries.size - recent_count)..].reversed() {
        <li>
          <span class="about">{entry.note.text}</span>
          <small class="muted">{words.when(entry.day, state.today)}</small>
        </li>
      }
    </ul>
  </section>
}
