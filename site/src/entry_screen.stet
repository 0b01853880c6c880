// One entry of the logbook, with every tank that it's about.
import fields
import extra/data_table { DataTable }
import ../../src/logbook
import ./entries { EntryList, TankLink }
import ./frame { Shell }

data Row { number: Int, name: Text, is_removed: Bool }

Row is fields.Fields

view EntryScreen(id: Text) at "/logbook/{id}" in Shell {
  live opened = await Server.logbook.open(id)
  live table = data_table.table(
    @opened.tanks.map(tank => Row {
      number: tank.number,
      name: tank.name,
      is_removed: tank.is_removed,
    }),
    row => "{row.number}",
    [data_table.column("number", "Number"), data_table.column("name", "Name at the time")],
    default_sort: "number",
  )

  <title>"Logbook entry"</title>
  <main class="flow narrow">
    <header><h1>"Logbook entry"</h1></header>
    <EntryList entries={[@opened.entry]} names_tanks={true} is_opened={true}/>
    <DataTable table={@table} label="Tanks in this entry" cards={false}>
      view cell(row, field) {
        if field == "name" {
          <TankLink number={row.number} name={row.name} is_removed={row.is_removed}/>
        } else {
          "{row.number}"
        }
      }
    </DataTable>
  </main>
}
