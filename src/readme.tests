// Follows README.md's example, step by step. Change the two together.
import test_tabs { css, open_tab }
import server/scenarios { checkpoint, wait }
import ./account { mailed_code, sign_in_by_form }
import ./helpers { blue, brown }
import ./main { play }
import ./screens { drawn_pair }

test "README.md's example leads from an empty register to one adopted shade"
    with scenarios, test_tabs {
  set_time_limit(2m)
  play(() => {
    you = open_tab("/")
    sign_in_by_form(you, "admin", "a-password")
    for (name, shade) in [("Revenue", "#1F77B4"), ("Cost", "#FF7F0E")] {
      you.click("Add a color")
      you.type("Name", name)
      you.type("Shade", shade)
      you.click("Add to the palette")
    }

    you.click("Charts")
    you.click("Add a chart")
    you.type("Name", "Profit")
    for name in ["Revenue", "Cost"] {
      you.type("Colors that appear together", name)
      you.click(css("[role=option]", text: name))
    }

    you.type("Dashboard", "Finance")
    you.click("Save chart")

    for label in ["Palette", "Cost", "Propose a shade"] { you.click(label) }
    you.type("New shade", "#8C564B")
    you.click("Propose it")
    expect you.is_visible("0 of 1 pair cleared. It's waiting for reviewers.")

    since = checkpoint()
    for label in ["Your menu", "People", "Invite someone"] { you.click(label) }
    you.type("Their name", "Ray")
    you.type("Their email", "ray@example.com")
    you.click("Invite")

    ray = open_tab("/reset#{mailed_code("ray", since)}", browser: "private")
    ray.type("Password", "another-password")
    for label in ["Set password", "Sign in with it"] { ray.click(label) }
    sign_in_by_form(ray, "ray", "another-password")

    ray.click(css("nav a[href='/review']"))
    wait(1s)
    expect drawn_pair(ray) == [blue, brown]
    ray.click("I can tell them apart")

    for label in ["Proposals", "#8C564B for Cost", "Adopt this shade"] { you.click(label) }
    expect you.is_visible("Cleared by Ray")
    you.click("Palette")
    expect you.texts(css(".color-card code")) == ["#8C564B", "#1F77B4"]
  })
}
