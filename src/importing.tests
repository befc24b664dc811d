// Importing a palette.
import test_tabs { BrowserTab, css, role }
import server/scenarios { TestClient, kill, start, wait }
import ./account { signed_in }
import ./charts
import ./helpers {
  add_color, adopt, deeds, designer, green, navy, palette_of, propose, red, rename_color, say,
}
import ./main { play }
import ./palette
import ./review
import ./teams { SmallTeam, red_and_green }

with scenarios

const tax_cost_and_other = `{"Tax": "#1f77b4", "cost": "#D62728", "Other": "rgb(127, 127, 127)"}`

// How many colors were added, and how many were already there.
fn send(person: TestClient, text: Str) -> (Int, Int) {
  Imported { added, already_there } = person.send(Server.importing.paste(text))
  (added, already_there)
}

// The reason for a refusal, which has to have saved nothing.
fn refusal(person: TestClient, text: Str) -> Text {
  before = (palette_of(person), deeds(person))
  _ = send(person, text) catch e {
    expect e.kind is :invalid and (palette_of(person), deeds(person)) == before
    return e.message
  }

  "It was accepted."
}

fn numbered(count: Int) -> Text {
  "\{{List.filled_by(count, i => "\"Color {i.zero_pad(3)}\": \"{hex(i)}\"").join(", ")}}"
}

test "an import adds new colors in the text's order, and leaves all else as it was" {
  play(() => {
    SmallTeam { ray, dee, cost, profit, .. } = red_and_green()
    (chart, queue) = (ray.send(Server.charts.one(profit)), ray.send(Server.review.queue()))
    earlier = deeds(ray)
    expect send(dee, tax_cost_and_other) == (2, 1)
    expect palette_of(ray) == ["Cost #D62728", "Other #7F7F7F", "Revenue #2CA02C", "Tax #1F77B4"]
    expect ray.send(Server.palette.swatches())
        .map(it => ray.send(Server.palette.one(it.id)).label.usage)
      == ["Cost of goods sold", "", "", ""]
    expect ray.send(Server.palette.one(cost)).label.name == "Cost"
    expect deeds(ray)[..earlier.size] == earlier
    expect deeds(ray)[earlier.size..]
      == ["dee added the color Tax, #1F77B4", "dee added the color Other, #7F7F7F"]
    expect ray.send(Server.charts.one(profit)) == chart and ray.send(Server.review.queue()) == queue
  })
}

test "an import's names and shades are read as they are when a color is added by hand" {
  play(() => {
    dee = red_and_green().dee
    longest = "é".repeat(60)
    expect send(dee, `{" COST! ": " d62728 ", "Reve\u200Bnue": "rgb(44 160 44 / 100%)"}`) == (0, 2)
    expect send(dee, "\{\"Cost %\": \"navy\", \"{longest}\": \"#f80\"}") == (2, 0)
    expect palette_of(dee)
      == ["Cost #D62728", "Cost % #000080", "Revenue #2CA02C", "{longest} #FF8800"]
  })
}

test "text that isn't an object of 1 to 200 entries is refused" {
  play(() => {
    dee = red_and_green().dee
    css = ":root \{\n  --chart-cost: #D62728;\n  --chart-revenue: #2CA02C;\n}"
    for text in [css, "", `{"Tax": "#1F77B4"`, `{"Tax": "#1F77B4"} {}`, "[".repeat(5000)] {
      expect refusal(dee, text)
        == `This can't be read as JSON. Paste an object such as {"Revenue": "#1F77B4"}.`
    }

    for text in [`["#1F77B4"]`, `"#1F77B4"`, "null"] {
      expect refusal(dee, text)
        == `This isn't an object of names and shades, such as {"Revenue": "#1F77B4"}.`
    }

    expect refusal(dee, `{}`) == "An import takes from 1 to 200 colors, and this has 0."
    expect refusal(dee, numbered(201)) == "An import takes from 1 to 200 colors, and this has 201."
  })
}

test "an entry that can't be taken is named, with the reason" {
  play(() => {
    dee = red_and_green().dee
    long = "x".repeat(61)
    cases: List<(Text, Text)> = [
      (`{"Tax": 5}`, `Entry 1, “Tax”: Put its shade in quotes, such as "#1F77B4".`),
      (`{"Tax": 123456}`, `Entry 1, “Tax”: Put its shade in quotes, such as "#1F77B4".`),
      (`{"Mud": "brownish"}`, "Entry 1, “Mud”: Enter a shade such as #1F77B4."),
      (`{"Cost": "#D6272880"}`, "Entry 1, “Cost”: Its shade isn't opaque."),
      (`{" ": "#1F77B4"}`, "Entry 1, “ ”: Enter a name of up to 60 characters."),
      ("\{\"{long}\": \"#1F77B4\"}", "Entry 1, “{long}”: Enter a name of up to 60 characters."),
      (`{"!": "red", "\u2800": "red"}`, "Entry 2, “\u{2800}”: Enter a name that can be seen."),
      (
        `{"Self serve": "#E377C2", "self-serve": "#E377C2"}`,
        "Entry 2, “self-serve”: Entry 1 already has that name.",
      ),
      (`{"Tax": "red", "Tax": "red"}`, "Entry 2, “Tax”: Entry 1 already has that name."),
      (`{"Tax": "red", "Tax": "blue"}`, "Entry 2, “Tax”: Entry 1 already has that name."),
      (
        `{"Tax": "red", "Cost": "#D62728", "cost": "#D62728"}`,
        "Entry 3, “cost”: Entry 2 already has that name.",
      ),
    ]
    for (text, reason) in cases { expect refusal(dee, text) == reason }
  })
}

test "an import words a bad name or shade as the types Name and Shade do" {
  expect json.decode<Name>(`" "`) fails e and "{e}".contains(bad_name)
  expect json.decode<Shade>("-1") fails e and "{e}".contains(shades.bad_shade)
}

test "of several entries that can't be taken, the first is named, whatever is wrong with each" {
  play(() => {
    dee = red_and_green().dee
    faults = [`"Fog": "#11223380"`, `"Cost": "navy"`, `"tax": "red"`, `"": "red"`, `"Mud": null`]
    for first in faults {
      name = first.split('"').list()[1]
      text = "\{\"Tax\": \"red\", {first}, {faults.filter(it => it != first).join(", ")}}"
      expect refusal(dee, text).starts_with("Entry 2, “{name}”: ")
    }
  })
}

test "no import changes a shade, even a keeper's of one that's cleared and in no chart" {
  play(() => {
    team = red_and_green()
    expect send(team.dee, `{"Tax": "#1F77B4"}`) == (1, 0)
    proposal = propose(team.dee, team.cost, navy)
    say(team.ray, navy, green, :distinct)
    text = `{"Other": "gray", "cost": "#0B3C6F"}`
    for person in [team.dee, team.kim] {
      expect refusal(person, text)
        == "Entry 2, “cost”: Cost is #D62728 in the palette, and only an adopted proposal changes a shade. Propose #0B3C6F for it, or leave it out."
      expect refusal(person, `{"Tax": "#1F77B5"}`).starts_with("Entry 1, “Tax”: Tax is #1F77B4")
    }

    adopt(team.kim, proposal)
    expect send(team.dee, text) == (1, 1)
  })
}

test "only a keeper imports a name that another color has had" {
  play(() => {
    team = red_and_green()
    rename_color(team.dee, team.revenue, "Income")
    text = `{"Tax": "#1F77B4", "revenue": "#2CA02C"}`
    expect refusal(team.dee, text)
      == "Entry 2, “revenue”: Income used to have that name. Only a keeper can give it to another color."
    expect send(team.kim, text) == (2, 0)
    expect send(team.dee, text) == (0, 2)
  })
}

test "a reviewer's import is refused, even if it would change nothing" {
  play(() => {
    ray = red_and_green().ray
    before = (palette_of(ray), deeds(ray))
    expect send(ray, each(tax_cost_and_other, `{"Cost": "#D62728"}`)) fails e
      and e.kind is :forbidden
    expect (palette_of(ray), deeds(ray)) == before
  })
}

test "200 new colors are one save, and are all there after a restart" {
  set_time_limit(2m)
  play(() => {
    team = red_and_green()
    expect send(team.dee, numbered(200)) == (200, 0)
    kill()
    start([])
    expect palette_of(team.ray)
      == List.filled_by(200, i => "Color {i.zero_pad(3)} {hex(i)}")
        + ["Cost #D62728", "Revenue #2CA02C"]
    expect deeds(team.ray)
      == List.filled_by(50, i => "dee added the color Color {150 + i}, {hex(150 + i)}")
  })
}

test "an import is saved whole or not at all, even if the server crashes or its disk fails" {
  play(() => {
    team = red_and_green()
    same_call = team.dee.with_header("idempotency-key", "import")
    _ = simulate(() => same_call.post_call(Server.importing.paste(tax_cost_and_other)))
    outcome = (palette_of(team.ray).size, deeds(team.ray).size)
    expect outcome == (2, 3) or outcome == (4, 5)
    expect send(same_call, tax_cost_and_other) == (2, 1)
    expect (palette_of(team.ray).size, deeds(team.ray).size) == (4, 5)
  })
}

// ## Through the page, whose box takes Chromium, which can be slow to start

const box = "Colors as JSON"

fn paste_in(tab: BrowserTab, text: Str) {
  tab.click("Import")
  tab.paste(box, text)
  tab.click("Import the colors")
}

fn exported(tab: BrowserTab, format: Str) -> Text {
  tab.click("Export")
  tab.click(role(:tab, format))
  text = tab.texts(css("dialog pre"))[0]
  tab.click("Close")
  text
}

test "an import closes its box, says what happened and shows the new colors" with test_tabs {
  set_time_limit(2m)
  play(() => {
    tab = red_and_green().dee.open_tab("/")
    paste_in(tab, tax_cost_and_other)
    expect tab.is_visible("2 added, 1 already there") and not tab.is_visible(box)
    expect tab.texts(css(".color-card h2")) == ["Cost", "Other", "Revenue", "Tax"]
    expect tab.texts(css(".color-card code")) == ["#D62728", "#7F7F7F", "#2CA02C", "#1F77B4"]
    tab.click("Import")
    expect tab.value(box) == "" and tab.has_text(css("dialog"), "Paste up to 200 colors,")
  })
}

test "importing an export changes nothing, and fills an empty register" with test_tabs {
  set_time_limit(2m)
  var text = ""
  play(() => {
    dee = red_and_green().dee
    _ = add_color(dee, `12" pipes`, 0x0000FF)
    tab = dee.open_tab("/")
    before = (palette_of(dee), deeds(dee))
    text = exported(tab, "JSON")
    paste_in(tab, text)
    expect tab.is_visible("0 added, 3 already there") and (palette_of(dee), deeds(dee)) == before
  })

  play(() => {
    tab = designer("dee").open_tab("/")
    expect tab.is_visible("No colors yet")
    paste_in(tab, text)
    expect tab.is_visible("3 added, 0 already there") and exported(tab, "JSON") == text
    expect tab.texts(css(".color-card h2")) == [`12" pipes`, "Cost", "Revenue"]
  })
}

test "a refused import stays in the box, to be put right" with test_tabs {
  set_time_limit(2m)
  play(() => {
    dee = red_and_green().dee
    (tab, text) = (dee.open_tab("/"), `{"Tax": "#1F77B4", "Fog": "#11223380", "Mud": "brownish"}`)
    paste_in(tab, text)
    expect tab.is_visible("Entry 2, “Fog”: Its shade isn't opaque.") and tab.value(box) == text
    expect palette_of(dee) == ["Cost #D62728", "Revenue #2CA02C"]
    tab.type(box, `{"Tax": "#1F77B4"}`)
    tab.click("Import the colors")
    expect tab.is_visible("1 added, 0 already there")
    expect tab.texts(css(".color-card h2")) == ["Cost", "Revenue", "Tax"]
  })
}

test "the CSS that Export gives is refused" with test_tabs {
  set_time_limit(2m)
  play(() => {
    tab = red_and_green().dee.open_tab("/")
    paste_in(tab, exported(tab, "CSS"))
    expect tab.has_text(css("dialog"), "This can't be read as JSON.")
  })
}

test "one press imports 200 colors, within the usual limit on saves" with test_tabs {
  set_time_limit(2m)
  play(() => {
    tab = red_and_green().dee.open_tab("/")
    paste_in(tab, numbered(200))
    expect tab.is_visible("200 added, 0 already there") and tab.count(css(".color-card")) == 202
  })
}

test "an import is saved once, and is reported truly, whatever the network does" with test_tabs {
  set_time_limit(2m)
  play(() => {
    dee = red_and_green().dee
    (tab, entries) = (dee.open_tab("/"), deeds(dee).size)
    tab.set_network(each(:lost_request(1), :lost_reply(1), :repeat(5s)))
    paste_in(tab, `{"Tax": "#1F77B4"}`)
    expect scenarios.becomes_true(30s, () => tab.is_visible("1 added, 0 already there"))
    wait(45s)
    expect palette_of(dee) == ["Cost #D62728", "Revenue #2CA02C", "Tax #1F77B4"]
    expect deeds(dee)[entries..] == ["dee added the color Tax, #1F77B4"]
  })
}

test "only designers and those above them have an Import button" with test_tabs {
  play(() => {
    team = red_and_green()
    everyone = [team.ray, team.dee, team.kim, signed_in("admin")]
    expect everyone.map(it => it.open_tab("/").is_visible("Import")) == [false, true, true, true]
  })
}
