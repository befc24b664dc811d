// The palette as text, to paste into a dashboard's theme.
import json
import extra/code_view
import widgets/dialog
import widgets/tabs
import ../../share/naming
import ../../share/shades { hex }
import ../../share/slugs
import ../../src/pairs { Swatch }

type Format = css | json

pub view ExportDialog(palette: [Swatch], on.close) {
  var format = Format.css
  live text = if @format is :css { as_css(palette) } else { as_json(palette) }

  <dialog.Dialog aria-label="Export the palette" on.close={on.close()}>
    <h2>"Export the palette"</h2>
    <tabs.Tabs
      id="export"
      aria-label="Formats"
      items={Format.all}
      selected={@format}
      on.select={@format = value}
    >
      view label(choice) { "{choice.name.upper_ascii()}" }
    </tabs.Tabs>
    <tabs.Panel id="export">
      <code_view.Code text={@text} title="palette.{@format.name}" line_numbers={false}/>
    </tabs.Panel>
    <footer><button on.click={on.close()}>"Close"</button></footer>
  </dialog.Dialog>
}

fn as_json(palette: [Swatch]) -> Text {
  lines = palette.map(color => "  {json.encode(color.name)}: {json.encode(hex(color.shade))}")
  "\{\n{lines.join(",\n")}\n}"
}

fn as_css(palette: [Swatch]) -> Text {
  var taken = Set<Text>(), lines = List<Text>()
  for color in palette {
    var variable = escaped(slugs.slug(color.name))

    // An earlier release allowed both "Self serve" and "Self-serve", which mustn't be one variable.
    while taken.has(variable) { variable.add("_") }
    taken.add(variable)
    lines.push("  --chart-{variable}: {hex(color.shade)};")
  }

  ":root \{\n{lines.join("\n")}\n}"
}

// CSS allows any character beyond ASCII in a name, and a sign if it follows a backslash.
fn escaped(slug: Str) -> Text {
  var text = ""
  for character in slug.chars {
    if character is not 'a'..='z' | '0'..='9' | '-' and Int(character) <= 127 { text.add("\\") }
    text.push_char(character)
  }

  text
}

test "each color gets a valid variable of its own" {
  palette =
    ["Self serve", "Self-serve", "Coût; (net)"].map(name => Swatch { id: name, name, shade: 255 })
  expect as_css(palette).lines()[1..4] == [
    "  --chart-self-serve: #0000FF;",
    "  --chart-self-serve_: #0000FF;",
    "  --chart-coût-net: #0000FF;",
  ]
}

test "a sign stays in a variable, and other punctuation is left out" {
  palette = ["Margin %", "A-", "<5", "Cost - R&D"].map(name => Swatch { id: name, name, shade: 0 })
  expect as_css(palette).lines()[1..5].map(line => line.cut(':').0.trim())
    == [`--chart-margin-\%`, "--chart-a-", `--chart-\<5`, "--chart-cost-r-d"]
}

test "a color's variable doesn't depend on what else is in the palette" {
  endings = ["", "+", "-", "%", " %", "_", "!", " (b)", " b", "-b", " - b", "/b", "\\", "\\+", "é"]
  names = ["A", "<5", ">5", "-5", "5"].flat_map(start => endings.map(ending => start + ending))
  var palette = List<Swatch>()
  for name in names {
    is_taken = palette.any(color => naming.are_same(color.name, name))
    if not is_taken { palette.push(Swatch { id: name, name, shade: 0 }) }
  }

  expect ["A", "A+", "A-", "A%", "<5%", ">5%", "-5", "5"].all(
    name => palette.any(it => it.name == name)
  )
  lines = as_css(palette).lines()
  for i, color in palette { expect lines[i + 1] == as_css([color]).lines()[1] }
  expect Set.of(lines).size == lines.size
}

test "a name with a quote in it still makes valid JSON" {
  palette = [
    Swatch { id: "1", name: `12" pipes`, shade: 255 },
    Swatch { id: "2", name: "Tax", shade: 0 },
  ]
  expect json.decode<Map<Text, Text>>(as_json(palette)).values() == ["#0000FF", "#000000"]
}
