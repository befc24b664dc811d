// Who did what to the register, and when.
import widgets/relative_time { RelativeTime }
import ../../src/history
import ./layout { Empty, Shell }
import ./recolorings { RecoloringList }
import ./swatches { Patch }

view HistoryScreen(before: Text? = none) at "/history" in Shell {
  live page = await Server.history.list(before)

  <title>"History · Distinct"</title>
  <header>
    <hgroup>
      <h1>"History"</h1><p>"Every change and every judgment. Nobody can edit this."</p>
    </hgroup>
  </header>
  if @page.entries.is_empty() {
    <Empty title="Nothing yet">"It begins with the first color."</Empty>
  }
  <ul class="list history">
    for entry in @page.entries {
      <li>
        <div>
          <p><strong>{entry.actor}</strong>" {entry.deed}"</p>
          <small><RelativeTime at={entry.at} is_past={true}/></small>
          if not entry.recolorings.is_empty() { <RecoloringList listed={entry.recolorings}/> }
        </div>
        <span class="history-shades">
          for i, shade in entry.shades key i { <Patch shade={shade}/> }
        </span>
      </li>
    }
  </ul>
  <div class="row">
    if before is not none { <a href="/history">"Newest"</a> }
    if @page.next is some(next) { <a href="/history?before={next}" class="end">"Older"</a> }
  </div>
}
