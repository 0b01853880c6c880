// Every tank in a table, where several can be reported on at once.
import fields
import locale
import time
import extra/data_table { DataTable, FilterOption }
import ../../share/faults
import ../../share/observatory { day_of }
import ../../share/shown_tank { Status, Tank }
import ../../src/account
import ../../src/reports
import ../../src/tanks
import ./decisions { watcher }
import ./frame { Shell }
import ./remove_tanks { RemoveTanks }
import ./tank_dialogs { FaultsOverDialog, ReportDownDialog }
import ./tank_parts { StatusBadge }
import ./words

data Row {
  number: Int,
  name: Text,
  status: Status,
  since: time.Date?,
  fault: Text,
  holder: Text,
  column: Int,
  row: Int,
}

Row is fields.Fields

fn row_of(tank: Tank) -> Row {
  Row {
    number: tank.number,
    name: tank.name,
    status: tank.status,
    since: tank.since.map(day_of),
    fault: tank.fault?.label else "",
    holder: tank.visit?.holder else "",
    column: tank.site.column,
    row: tank.site.row,
  }
}

fn columns() -> List<data_table.Column> {
  statuses =
    Status.all.map(status => FilterOption { value: status.name, label: words.status(status) })
  [
    data_table.column("name", "Name"),
    data_table.column("number", "Number"),
    data_table.column("status", "Status", options: statuses, cell_class: "card-top"),
    data_table.column("since", "Since", searchable: false),
    data_table.column("fault", "Fault"),
    data_table.column("holder", "Claimed by"),
    data_table.column("column", "Column", cell_class: "wide-only", searchable: false),
    data_table.column("row", "Row", cell_class: "wide-only", searchable: false),
  ]
}

view TanksScreen() at "/tanks" in Shell {
  live me = await Server.account.me()
  live all = await Server.tanks.list()
  live table = data_table.table(
    @all.map(row_of),
    row => "{row.number}",
    columns(),
    default_sort: "number",
    selectable: @me.role is not :observer,
  )
  live selected = @all.filter(tank => @table.selected.has("{tank.number}"))
  live watch = watcher(@selected)

  <title>"Tanks"</title>
  <main class="flow">
    <header>
      <hgroup>
        <h1>"Tanks"</h1>
        if @me.role is not :observer { <p>"Tick several to report on them together."</p> }
      </hgroup>
    </header>
    <DataTable table={@table} label="Tanks" empty="No tanks have been laid out yet.">
      view cell(row, field) {
        match field {
          "name" => <a href="/?tank={row.number}">{row.name}</a>
          "number" => "{row.number}"
          "since" => if row.since is some(day) { {locale.date(day)} }
          "status" => <StatusBadge status={row.status}/>
          else => "{@table.cell_text(row, field)}"
        }
      }
      view buttons() {
        if not @selected.is_empty() {
          <SelectionActions
            selected={@selected}
            watch={@watch}
            may_remove={@me.role is :coordinator}
            on.done={@table.clear_selection()}
          />
        }
      }
    </DataTable>
  </main>
}

view SelectionActions(selected: List<Tank>, watch: watcher, may_remove: Bool, on.done) {
  var is_reporting_down = false
  live reportable = selected.filter(tank => tank.allowed.has(:report_working))

  if not @reportable.is_empty() {
    <ReportWorking tanks={@reportable} watch={watch} on.done={on.done()}/>
  }
  <button on.click={@is_reporting_down = true}>"Report {selected.size.with_commas()} down"</button>
  if may_remove {
    <RemoveTanks tanks={selected} watch={watch} on.done={on.done()}/>
  }
  if @is_reporting_down {
    <ReportDownDialog
      tanks={selected}
      watch={watch}
      on.done={on.done()}
      on.close={@is_reporting_down = false}
    />
  }
}

view ReportWorking(tanks: List<Tank>, watch: watcher, on.done) {
  var is_asking = false

  <button
    on.click={
      if faults.are_several(tanks.map(tank => tank.fault)) {
        @is_asking = true
      } else {
        await watch.decide(tanks, seen => await Server.reports.working(seen))
        await on.done()
      }
    }
  >
    "Report {tanks.size.with_commas()} working"
  </button>
  if @is_asking {
    <FaultsOverDialog
      tanks={tanks}
      watch={watch}
      on.done={on.done()}
      on.close={@is_asking = false}
    />
  }
}
