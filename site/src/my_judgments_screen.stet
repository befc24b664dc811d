// Everything that this person has said, so that they can look again.
import extra/data_table { DataTable, FilterOption }
import widgets/relative_time { RelativeTime }
import ../../src/register { Verdict }
import ../../src/review
import ./layout { Shell }
import ./pair_list { PairLink }
import ./standings { VerdictIcon, verdict_words }

view MyJudgmentsScreen() at "/review/mine" in Shell {
  live rows = await Server.review.my_judgments()
  live verdicts =
    Verdict.all.map(it => FilterOption { value: it.name, label: "I {verdict_words(it)}" })
  live columns = [
    data_table.column("shades", "Shades"),
    data_table.column("verdict", "Answer", filter: true, options: @verdicts),
    data_table.column("note", "Note"),
    data_table.column("at", "When"),
  ]
  live table = data_table.table(@rows, row => row.shades, @columns, default_sort: "-at")

  <title>"Your judgments · Distinct"</title>
  <header>
    <hgroup>
      <h1>"Your judgments"</h1><p>"Open one to change your answer, or to take it back."</p>
    </hgroup>
  </header>
  <DataTable table={@table} label="Your judgments" empty="You haven't judged any pairs yet.">
    view cell(row, field) {
      match field {
        "shades" => <PairLink first={row.first} second={row.second} label={row.shades}/>
        "verdict" => <span class="named-patch">
          <VerdictIcon verdict={row.verdict}/>"I {verdict_words(row.verdict)}"
        </span>
        "at" => <RelativeTime at={row.at} is_past={true}/>
        else => "{@table.cell_text(row, field)}"
      }
    }
  </DataTable>
}
