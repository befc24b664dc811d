// Importing a palette, through the page. Its box takes Chromium, which can be slow to start.
import test_tabs { BrowserTab, css, role }
import server/scenarios { wait }
import ./account { signed_in }
import ./helpers { add_color, deeds, designer, palette_of }
import ./importing { tax_cost_and_other }
import ./main { play }
import ./teams { red_and_green }

with scenarios

const box = "Colors as JSON"

fn paste_in(tab: BrowserTab, text: Str) {
  tab.click("Import")
  tab.paste(box, text)
  tab.click("Import the colors")
}

fn exported(tab: BrowserTab, format: Str) -> Text {
  tab.click("Export")
  tab.click(role(:tab, format))
  text = tab.texts(css("dialog pre"))[0]
  tab.click("Close")
  text
}

test "an import closes its box, says what happened and shows the new colors" with test_tabs {
  set_time_limit(2m)
  play(() => {
    tab = red_and_green().dee.open_tab("/")
    paste_in(tab, tax_cost_and_other)
    expect tab.is_visible("2 added, 1 already there") and not tab.is_visible(box)
    expect tab.texts(css(".color-card h2")) == ["Cost", "Other", "Revenue", "Tax"]
    expect tab.texts(css(".color-card code")) == ["#D62728", "#7F7F7F", "#2CA02C", "#1F77B4"]
    tab.click("Import")
    expect tab.value(box) == ""
  })
}

test "importing an export changes nothing, and fills an empty register" with test_tabs {
  set_time_limit(2m)
  var text = ""
  play(() => {
    dee = red_and_green().dee
    _ = add_color(dee, `12" pipes`, 0x0000FF)
    tab = dee.open_tab("/")
    before = (palette_of(dee), deeds(dee))
    text = exported(tab, "JSON")
    paste_in(tab, text)
    expect tab.is_visible("0 added, 3 already there") and (palette_of(dee), deeds(dee)) == before
  })

  play(() => {
    tab = designer("dee").open_tab("/")
    expect tab.is_visible("No colors yet")
    paste_in(tab, text)
    expect tab.is_visible("3 added, 0 already there") and exported(tab, "JSON") == text
    expect tab.texts(css(".color-card h2")) == [`12" pipes`, "Cost", "Revenue"]
  })
}

test "a refused import stays in the box, to be put right" with test_tabs {
  set_time_limit(2m)
  play(() => {
    dee = red_and_green().dee
    (tab, text) = (dee.open_tab("/"), `{"Tax": "#1F77B4", "Fog": "#11223380", "Mud": "brownish"}`)
    paste_in(tab, text)
    expect tab.is_visible("Entry 2, “Fog”: Its shade isn't opaque.") and tab.value(box) == text
    expect palette_of(dee) == ["Cost #D62728", "Revenue #2CA02C"]
    tab.type(box, `{"Tax": "#1F77B4"}`)
    tab.click("Import the colors")
    expect tab.is_visible("1 added, 0 already there")
    expect tab.texts(css(".color-card h2")) == ["Cost", "Revenue", "Tax"]
  })
}

test "the CSS that Export gives is refused" with test_tabs {
  set_time_limit(2m)
  play(() => {
    tab = red_and_green().dee.open_tab("/")
    paste_in(tab, exported(tab, "CSS"))
    expect tab.has_text(css("dialog"), "This can't be read as JSON.")
  })
}

test "one press imports 200 colors, within the usual limit on saves" with test_tabs {
  set_time_limit(2m)
  play(() => {
    tab = red_and_green().dee.open_tab("/")
    paste_in(tab, importing.numbered(200))
    expect tab.is_visible("200 added, 0 already there") and tab.count(css(".color-card")) == 202
  })
}

test "an import is saved once, and is reported truly, whatever the network does" with test_tabs {
  set_time_limit(2m)
  play(() => {
    dee = red_and_green().dee
    (tab, entries) = (dee.open_tab("/"), deeds(dee).size)
    tab.set_network(each(:lost_request(1), :lost_reply(1), :repeat(5s)))
    paste_in(tab, `{"Tax": "#1F77B4"}`)
    expect scenarios.becomes_true(30s, () => tab.is_visible("1 added, 0 already there"))
    wait(45s)
    expect palette_of(dee) == ["Cost #D62728", "Revenue #2CA02C", "Tax #1F77B4"]
    expect deeds(dee)[entries..] == ["dee added the color Tax, #1F77B4"]
  })
}

test "only designers and those above them have an Import button" with test_tabs {
  play(() => {
    team = red_and_green()
    everyone = [team.ray, team.dee, team.kim, signed_in("admin")]
    expect everyone.map(it => it.open_tab("/").is_visible("Import")) == [false, true, true, true]
  })
}
