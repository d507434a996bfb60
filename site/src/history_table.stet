// A drum's pickups and levels, with a way to strike out a mistake.
import fields
import icons { Icon }
import locale
import time { Date }
import extra/data_table { actions_column, column }
import widgets/dialog
import ../../src/entries { Listed, Outdated }
import ./wording

data Row {
  id: Text,
  day: Date,
  what: Text,
  author: Text,
  struck_by: Text?,
  outdated: Outdated?,
  may_strike: Bool,
}

Row is fields.Fields

fn Row.new(entry: Listed) -> Row {
  Listed { id, day, author, struck_by, outdated, may_strike, .. } = entry
  Row { id, day, what: describe(entry), author, struck_by, outdated, may_strike }
}

pub fn describe(entry: Listed) -> Text {
  match entry.measure {
    :pickup(pumped, left) => wording.pickup(pumped, left)
    :level(percent) => "Reported {percent}% full"
  }
}

pub view HistoryTable(history: List<Listed>) {
  live columns = [
    column("day", "Day"),
    column("what", "Entry", sortable: false, cell_class: "wrap"),
    column("author", "By"),
    actions_column("Corrections"),
  ]
  live table = data_table.table(history.map(entry => Row(entry)), row => row.id, @columns)

  <data_table.Table
    table={@table}
    label="Pickups and levels"
    empty="Nothing has been recorded yet."
  >
    view cell(row, field) {
      match field {
        "day" => "{locale.date(row.day)}"
        "what" => <EntryText row={row}/>
        "actions" => if row.may_strike { <StrikeButton row={row}/> }
        else => "{@table.cell_text(row, field)}"
      }
    }
  </data_table.Table>
  if @table.page_count > 1 { <data_table.Footer table={@table}/> }
}

table explain(why: Outdated) -> Str {
  :before_break => "doesn't count, as the drum was put back later"
  :overtaken    => "overtaken by a pickup"
}

view EntryText(row: Row) {
  if row.struck_by is some(name) {
    <span><del>{row.what}</del> <small class="muted">" Struck out by {name}"</small></span>
  } else if row.outdated is some(why) {
    <span class="muted">{row.what} <small>" ({explain(why)})"</small></span>
  } else {
    {row.what}
  }
}

view StrikeButton(row: Row) {
  action strike() {
    skip if running

    detail = "It will stay in the history, but will no longer count. This can't be undone."
    if await dialog.confirm(
      "Strike out “{row.what}”?",
      detail: detail,
      accept: "Strike it out",
      is_destructive: true,
    ) {
      await Server.entries.strike(row.id)
    }
  }

  <button
    class="ghost icon small"
    aria-label="Strike out {row.what}, {locale.date(row.day, :month_and_day)}"
    data-tip="Strike out"
    on.click={strike()}
  >
    <Icon name={icons.eraser}/>
  </button>
}
