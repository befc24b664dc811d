// Every pair of colors that share a chart.
import extra/data_table { DataTable, FilterOption }
import ../../src/clearing { Standing }
import ../../src/overview
import ./pair_list { PairLink }
import ./standings { StandingBadge, standing_label }

pub view PairsTable() {
  live rows = Server.overview.pair_rows()
  live standings = Standing.all
    .filter(it => it != :needs_second)
    .map(it => FilterOption { value: it.name, label: standing_label(it) })
  live columns = [
    data_table.column("names", "Pair"),
    data_table.column("standing", "Standing", filter: true, options: @standings),
    data_table.column("distinct_count", "Can tell", numeric: true),
    data_table.column("alike_count", "Can't tell", numeric: true),
    data_table.column("charts", "Charts"),
  ]
  live table = data_table.table(@rows, row => row.id, @columns, default_sort: "standing")

  <DataTable table={@table} label="Pairs in use" empty="No two colors share a chart yet.">
    view cell(row, field) {
      match field {
        "names" => <PairLink first={row.first} second={row.second} label={row.names}/>
        "standing" => <StandingBadge standing={row.standing}/>
        else => "{@table.cell_text(row, field)}"
      }
    }
  </DataTable>
}
