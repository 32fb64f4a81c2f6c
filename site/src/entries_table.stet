// Every entry, including those that are struck out.
import fields
import messages { translate }
import time { Date }
import extra/data_table { DataTable, column }
import ./dialogs
import ./entry_sheet { WarningBadges }
import ./lab
import ./rules/entry { Entry }
import ./rules/wafer { Nm, Spot }
import ./words

data Row {
  number: Int,
  date: Date,
  operator: Text,
  center: Nm,
  top: Nm,
  right: Nm,
  bottom: Nm,
  left: Nm,
  average: Nm,
  spread: Nm,
  note: Text,
  is_struck: Bool,
}

pub Row is fields.Fields

fn row_of(entry: Entry) -> Row {
  wafer = entry.wafer
  Row {
    number: entry.number,
    date: entry.date,
    operator: entry.operator,
    center: wafer.center,
    top: wafer.top,
    right: wafer.right,
    bottom: wafer.bottom,
    left: wafer.left,
    average: wafer.average(),
    spread: wafer.spread(),
    note: entry.struck_because else entry.note,
    is_struck: entry.struck_because is not none,
  }
}

fn columns() -> List<data_table.Column> {
  var all: List<data_table.Column> = [
    column("number", translate("Wafer"), width: 80),
    column("date", translate("Date"), cell_class: "card-top"),
    column("operator", translate("Operator"), filter: true),
  ]
  all.append(
    Spot.all.map(spot => column(spot.name, words.spot_name(spot), cell_class: "wide-only"))
  )
  all.push(column("average", translate("Average")))
  all.push(column("spread", translate("Spread")))
  all.push(column("note", translate("Warnings and notes"), sortable: false, cell_class: "wrap"))
  all
}

pub view EntriesTable() {
  var query = data_table.Query { page_size: 10 }
  live rows = lab.log.entries.map(row_of)
  live table = data_table.table(
    @rows,
    row => "{row.number}",
    columns(),
    @query,
    default_sort: "-number",
    on.query: @query = value,
  )

  <DataTable
    table={@table}
    label={translate("Wafers")}
    empty={translate("No wafers have been logged.")}
  >
    view cell(row, field) {
      match field {
        "number" => <button class="link" on.click={dialogs.open(:entry(row.number))}>
          "#{row.number}"
        </button>
        "note" => <Remarks row={row}/>
        else => if row.is_struck {
          <s class="muted">{@table.cell_text(row, field)}</s>
        } else {
          {@table.cell_text(row, field)}
        }
      }
    }
  </DataTable>
}

view Remarks(row: Row) {
  if lab.flags.has(row.number) { <WarningBadges number={row.number}/> }
  if row.is_struck { <span class="badge">{translate("Struck out")}</span> " " }
  {row.note}
}
