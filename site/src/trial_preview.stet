// What the shades that are being tried would need.
import calls
import ../../share/shades { hex }
import ../../src/proposing { NewShade }
import ./layout { Empty }
import ./stakes { Stakes }

// The last results stay on the screen until the next have come, which may take a while.
pub view Preview(listed: [NewShade]) {
  live latest = Server.proposing.preview(listed)
  live preview = calls.keep_previous(@latest)

  if @latest.failure is some(refusal) and refusal.kind is :invalid {
    <p class="alert warning" role="status">{refusal.message}</p>
    return
  }
  if listed.is_empty() {
    <Empty title="Nothing is changed yet">
      "Give a color a new shade, to see the pairs and charts at stake."
    </Empty>
    return
  }

  around = @preview.value else return
  checked = around.colors.map(it => NewShade { color_id: it.id, shade: it.shade })

  if checked.is_empty() {
    <p role="status" class="outlook">"Checking {in_words(listed)}."</p>
    return
  }
  if not around.pairs.is_empty() or checked != listed {
    <p role="status" class={if checked == listed { "muted" } else { "outlook" }}>
      if checked == listed {
        "These are for {in_words(listed)}."
      } else if checked is [earlier] {
        "Checking {in_words(listed)}. Until then, these are for {hex(earlier.shade)}."
      } else {
        "Checking {in_words(listed)}. Until then, these are for earlier ones."
      }
    </p>
  }
  <Stakes around={around}/>
}

fn in_words(listed: [NewShade]) -> Text {
  if listed is [only] { hex(only.shade) } else { "your {listed.size} new shades" }
}
