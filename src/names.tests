// When a name is allowed, wherever it's entered. upgrades.tests has the names that an earlier
// release saved.
import calls { Edit }
import json
import random { Rng }
import tasks
import test_tabs
import server/scenarios { Reply, TestClient, anonymous, checkpoint, kill, start, wait }
import ./account { UserName, joined, mailed_code, signed_in }
import ./charts { Details }
import ./helpers {
  Delay, add_chart, add_color, blue, designer, gray, is_refused, keeper, navy, palette_of, red,
  remove_color, rename_color, rename_self, reviewer,
}
import ./importing
import ./main { play }
import ./palette { Label }
import ./people { Person, id_of }
import ./register { Name }
import ./teams { finance, red_and_green }

with scenarios

// ## Names that can't be seen, or are drawn backward

test "no color, chart, dashboard or person can be given a name that shows nothing" {
  play(() => {
    (team, since) = (finance(), checkpoint())
    (cost, ids) = (Label { name: "Cost", usage: "" }, [team.revenue, team.cost])
    profit = Details { name: "Profit", dashboard: "Finance", color_ids: ids }
    anonymous().send(Server.account.join("New", "new@example.com", "a-password", none))
    code = mailed_code("new", since)
    for name in ["\u{2800}", "\u{3164}", "\u{1}", "\u{AD} \u{2800}", "\u{200E}\u{3164}"] {
      replies = [
        team.dee.post_call(Server.palette.add(0, name, "")),
        team.dee.post_call(Server.palette.relabel(team.cost, Edit.of(cost, Label {
          ..cost,
          name,
        }))),
        team.dee.post_call(Server.importing.paste("\{{json.encode(name)}: \"red\"}")),
        team.dee.post_call(Server.charts.add(Details { ..profit, name })),
        team.dee.post_call(Server.charts.update(team.profit, Edit.of(profit, Details {
          ..profit,
          dashboard: name,
        }))),
        team.ray.post_call(Server.account.rename(Edit.of("ray", name))),
        team.kim.post_call(Server.people.invite(name, "zed@example.com", :reviewer)),
        anonymous().post_call(Server.account.join(name, "new@example.com", "a-password", code)),
      ]
      expect replies.map(reply => is_refused(reply, "can be seen")) == replies.map(_ => true)
    }
  })
}

test "each form says why it refuses a name that shows nothing" with test_tabs {
  play(() => {
    team = finance()
    (address, opener, field, button) = each(
      ("/account", "", "What your teammates call you", "Save name"),
      ("/colors/{team.cost}", "Edit", "Name", "Save"),
      ("/charts/{team.profit}", "Edit", "Dashboard", "Save chart"),
    )
    tab = team.dee.open_tab(address)
    if opener != "" { tab.click(opener) }
    tab.type(field, "\u{2800}")
    tab.click(button)
    expect tab.is_visible("Enter a name that can be seen.")
  })
}

const overridden =
  "A name can't have U+202D or U+202E, which change the order that its letters are drawn in."

test "a name that's drawn backward is refused, but one in Hebrew isn't" {
  play(() => {
    dee = designer("dee")
    expect dee.send(Server.account.rename(Edit.of("dee", "\u{202E}yar"))) fails e
      and e.message == overridden
    expect add_color(dee, "\u{202E}yar", 0) fails e and e.message == overridden
    _ = add_color(dee, "הכנסות", 0)
  })
}

fn importing_of(person: TestClient, names: [Text]) -> Reply {
  entries = names.map(name => "{json.encode(name)}: \"black\"")
  person.post_call(Server.importing.paste("\{{entries.join(", ")}}"))
}

test "no color or person is given a name with an override in it, wherever that's entered" {
  play(() => {
    (dee, kim, since) = (designer("dee"), keeper("kim"), checkpoint())
    (spare, label) = (add_color(dee, "Spare", 0), Label { name: "Spare", usage: "" })
    anonymous().send(Server.account.join("New", "new@example.com", "a-password", none))
    code = account.mailed_code("new", since)
    name: Name =
      each("?yar", "Net ?tsoc\u{202C}", "Net?").replace("?", each("\u{202D}", "\u{202E}"))
    replies = [
      dee.post_call(Server.palette.add(0, name, "")),
      kim.post_call(Server.palette.relabel(spare, Edit.of(label, Label { ..label, name }))),
      importing_of(dee, [name]),
      dee.post_call(Server.account.rename(Edit.of("dee", name))),
      dee.post_call(Server.account.rename(Edit.of("dee", "dee\u{202E}"))),
      kim.post_call(Server.people.invite(name, "zed@example.com", :reviewer)),
      anonymous().post_call(Server.account.join(name, "new@example.com", "a-password", code)),
    ]
    expect replies.map(reply => is_refused(reply, overridden)) == replies.map(_ => true)

    // A refusal that quoted it would have its own reason drawn backward.
    expect not replies.any(reply => reply.contains("\u{202D}") or reply.contains("\u{202E}"))
  })
}

test "a name is refused first as unseen, then for an override, and then as taken" {
  play(() => {
    (team, unseeable) = (red_and_green(), "Enter a name that can be seen.")
    for (name, why) in [
      ("\u{202E}", unseeable),
      ("Cost\u{202E}", overridden),
      ("Cost!", "There's already a color called Cost."),
    ] {
      expect add_color(team.dee, name, 0) fails e and e.message == why
    }

    for (name, why) in [
      ("\u{202E}", unseeable),
      ("Ray\u{202E}", overridden),
      ("Ray!", "There's already a teammate called ray."),
    ] {
      expect rename_self(team.dee, name) fails e and e.message == why
    }

    // A chart's name only has to be seen, and the team already has one called Profit.
    ids = [team.cost, team.revenue]
    expect add_chart(team.dee, "\u{202E}", ids) fails e and e.message == unseeable
    for name in ["Profit\u{202E}", "Profit"] { _ = add_chart(team.dee, name, ids) }
  })
}

test "an invitation's name is checked for being seen before its role, and for the rest after" {
  play(() => {
    kim = keeper("kim")
    for (name, why) in [
      ("\u{202E}", "Enter a name that can be seen."),
      ("Zed\u{202E}", "You can't give that role."),
      ("Kim", "You can't give that role."),
    ] {
      expect kim.send(Server.people.invite(name, "zed@example.com", :admin)) fails e
        and e.message == why
    }
  })
}

// ## A color's name that's taken

test "a dash between words is both a hyphen and a minus, and one CSS variable is one name" {
  play(() => {
    dee = designer("dee")
    for name in ["Net 5", "Net -5", "Gross-5", "< 5"] { _ = add_color(dee, name, 0) }
    for (name, holder) in [
      ("Net-5", "Net -5"), ("Gross 5", "Gross-5"), ("Gross -5", "Gross-5"), ("<-5", "< 5"),
    ] {
      expect add_color(dee, name, 0) fails e
        and e.message == "There's already a color called {holder}."
    }
  })
}

test "a name that only looks like a color's is taken, and one that shows nothing is refused" {
  play(() => {
    dee = designer("dee")
    _ = add_color(dee, "Net revenue", blue)
    expect add_color(dee, each("Net  revenue", "Net revenue\u{200B}"), navy) fails e
      and e.message == "There's already a color called Net revenue."
    expect add_color(dee, "\u{200B}", navy) fails e
      and e.message == "Enter a name that can be seen."
  })
}

// These take no room: a soft hyphen, a zero-width space, a word joiner and a direction mark.
const unseen: [Str] = ["\u{AD}", "\u{200B}", "\u{2060}", "\u{200E}"]

// These are drawn as a gap.
const gaps: [Str] = [" ", "  ", "\u{A0}", "\t", "\n", "\u{2003}", "\u{2800}", "\u{3164}"]

test "no color can be added or renamed so that it reads as another" {
  play(() => {
    team = finance()
    _ = add_color(team.dee, "Net profit", navy)
    cost = Label { name: "Cost", usage: "" }
    for gap in gaps {
      for mark in unseen {
        for name in ["net{gap}pro{mark}fit", "{mark}{gap}Net {mark} profit{gap}"] {
          renaming = Server.palette.relabel(team.cost, Edit.of(cost, Label { ..cost, name }))
          expect is_refused(team.dee.post_call(renaming), "already a color")
          expect is_refused(team.dee.post_call(Server.palette.add(0, name, "")), "already a color")
          wait(100ms)  // to stay within the limit on saves
        }
      }
    }

    expect is_refused(
      team.dee.post_call(Server.palette.add(0, "Net-profit", "")),
      "already a color",
    )
    for name in ["Net profit %", "Netprofit", "Net profits", "Nét profit", "净利润", "👍", "👎"] {
      _ = add_color(team.dee, name, navy)
    }
  })
}

test "a color's name is taken, however its punctuation is typed" {
  play(() => {
    dee = designer("dee")
    spare = add_color(dee, "Spare", 0)
    names: List<(Name, Name)> = [
      ("Men's wear", "Men’s wear"), ("2024-25", "2024–25"), ("Misc...", "Misc…"),
      ("売上(税込)", "売上（税込）"), ("Margin %", "Margin%"),
    ]
    for (first, second) in names {
      _ = add_color(dee, first, 0x111111)
      taken = "There's already a color called {first}."
      expect add_color(dee, second, 0) fails e and e.message == taken
      expect rename_color(dee, spare, second) fails e and e.message == taken
    }

    imported = dee.send(Server.importing.paste(`{"Men’s wear": "#111111"}`))
    expect (imported.added, imported.already_there) == (0, 1)
    expect dee.send(Server.importing.paste(`{"Women's": "#111111", "Women’s": "#222222"}`)) fails e
      and e.message == "Entry 2, “Women’s”: Entry 1 already has that name."
    for name in ["A", "A+", "A-", "A %"] { _ = add_color(dee, name, 0) }
  })
}

// ## A name that a color has given up

const once_cost = "Old cost used to have that name. Only a keeper can give it to another color."

test "only a keeper gives a color's old name to another, even after a restart" with test_tabs {
  play(() => {
    team = red_and_green()
    other = add_color(team.dee, "Other", gray)
    rename_color(team.dee, team.cost, "Old cost")
    kill()
    start([])
    expect add_color(team.dee, "Cost", navy) fails e and e.message == once_cost
    tab = team.dee.open_tab("/colors/{other}")
    tab.click("Edit")
    tab.type("Name", "cost")
    tab.click("Save")
    expect tab.is_visible(once_cost)

    (person, id) = if each(true, false) { (team.dee, team.cost) } else { (team.kim, other) }
    rename_color(person, id, "Cost")

    // A designer can still say what it stands for.
    was = team.dee.send(Server.palette.one(id)).label
    _ = team.dee.send(Server.palette.relabel(id, Edit.of(was, Label { ..was, usage: "Spent" })))
  })
}

test "a color can give up one name twice, and holds all its old names until it's removed" {
  play(() => {
    dee = designer("dee")
    id = add_color(dee, "Cost", 0)
    for name in ["Spend", "Cost", "Outlay"] { rename_color(dee, id, name) }
    kill()
    start([])
    for name in ["Cost", "Spend"] {
      expect add_color(dee, name, 0) fails e
        and e.message
          == "Outlay used to have that name. Only a keeper can give it to another color."
    }

    remove_color(dee, id)
    for name in ["Cost", "Spend"] { _ = add_color(dee, name, 0) }
  })
}

test "a color's old names are free once it has left the palette" {
  play(() => {
    team = red_and_green()
    other = add_color(team.dee, "Other", gray)
    rename_color(team.dee, other, "Spare")
    expect scenarios.stored_rows("register.former_names").size == 1
    remove_color(team.dee, other)
    _ = add_color(team.dee, "Other", navy)
    expect scenarios.stored_rows("register.former_names").is_empty()
  })
}

// ## Every spelling, wherever names are compared

test "a color's former name and a teammate's name are taken, however their punctuation is typed" {
  play(() => {
    (dee, kim) = (designer("dee"), keeper("kim"))
    rename_color(dee, add_color(dee, "Self-serve", 0), "Old")
    spare = add_color(dee, "Spare", 0)
    expect rename_color(dee, spare, "Self\u{2011}serve") fails e
      and e.message.starts_with("Old used to have that name.")
    rename_color(kim, spare, "Self\u{2011}serve")

    kim.send(Server.people.invite("Pat O'Brien", "pat@example.com", :reviewer))
    expect kim.send(Server.people.invite("Pat O’Brien", "pat2@example.com", :reviewer)) fails e
      and e.message == "There's already a teammate called Pat O'Brien."
  })
}

// Each row is a mark's plain form, and then others. Every name in `templates` has room for one.
const marks: List<List<Text>> = [
  ["'", "‘", "’", "‚", "‛", "‹", "ʼ", "\u{2032}", "＇"],
  ["\"", "“", "”", "„", "«", "»", "\u{2033}", "\u{FF02}"],
  ["-", "‐", "\u{2011}", "‒", "–", "—", "―", "−", "⁃", "\u{58A}", "﹣", "－"],
  ["...", "…", "⋯"],
  ["(", "（", "﹙"],
  ["]", "］", "】"],
  [",", "，", "、"],
  [".", "．", "。"],
  ["!", "！"],
  ["/", "\u{ff0f}"],
  ["+", "＋", "﹢"],
  ["%", "％"],
  ["<", "＜"],
  [">", "＞"],
  ["=", "＝"],
  ["#", "＃"],
  ["$", "＄"],
  ["*", "＊"],
]

const signs: List<Text> = ["+", "-", "<", ">", "=", "%", "#", "$", "*"]
const templates: List<Text> = ["?5", "Net?", "Net?cost", "Net?5%", "売上?税込", "Self-serve?"]

// The template with one of the mark's spellings. A sign may also get a space on either side.
fn spelled(edit rng: Rng, template: Str, mark: [Text]) -> Name {
  var spelling = rng.choice(mark) else never
  if signs.has(mark[0]) {
    spaces: List<Text> = ["", "", " ", "\u{3000}"]
    spelling = "{rng.choice(spaces) else never}{spelling}{rng.choice(spaces) else never}"
  }

  template.replace("?", spelling)
}

test "two spellings of a name are one name, wherever names are compared" (seed: u32) {
  set_time_limit(2m)
  play(() => {
    (dee, kim) = (designer("dee"), keeper("kim"))
    (newcomer, spare) = (account.joined("new"), add_color(dee, "Spare", 0))
    var rng = random.new(seed)
    for number in 0..4 {
      mark = if rng.chance(0.3) { marks[2] } else { rng.choice(marks) else never }
      template = (rng.choice(templates) else never)
        .replace("5", "5{number}")
        .replace("Net", "Net{number}")
        .replace("売上", "売上{number}")
        .replace("Self", "Self{number}")
      (first, second) = (spelled(edit rng, template, mark), spelled(edit rng, template, mark))
      expect is_refused(importing_of(dee, [first, second]), "Entry 1 already has that name.")

      id = add_color(dee, first, 0)
      expect importing_of(dee, [second]).body == `{"added":0,"already_there":1}`
      for reason in ["already a color", "used to have that name"] {
        expect add_color(dee, second, 0) fails e and e.message.contains(reason)
        expect rename_color(dee, spare, second) fails e and e.message.contains(reason)
        rename_color(dee, id, "Old {number}")
      }

      expect is_refused(importing_of(dee, [second]), "used to have that name")

      kim.send(Server.people.invite(first, "guest{number}@example.com", :reviewer))
      was = newcomer.send(Server.account.me()).name
      _ = newcomer.send(Server.account.rename(Edit.of(was, second)))
      replies = [
        kim.post_call(Server.people.invite(second, "other@example.com", :reviewer)),
        dee.post_call(Server.account.rename(Edit.of("dee", second))),
        kim.post_call(Server.people.let_in(people.id_of(kim, "new"))),
      ]
      expect replies.map(reply => is_refused(reply, "already a teammate")) == [true, true, true]
      wait(1s)
    }
  })
}

test "of two colors whose names now count as one, an import means the one that's spelled like it" {
  var register = Register {}
  register.colors.put("1", Color { name: "Self serve", usage: "", shade: red })
  register.colors.put("2", Color { name: "Self-serve", usage: "", shade: blue })
  expect ["self serve", "SELF-SERVE", "Self/serve"].map(name => color_called(register, name))
    == ["1", "2", "1"]
}

test "names that differ only in a sign are different names" {
  play(() => {
    dee = designer("dee")
    names: List<Text> = ["A", "5", "<-5", "Growth 5%", "Growth -5%", "A rated", "A- rated"]
      + signs.flat_map(sign => ["A{sign}", "{sign}5"])
    expect importing_of(dee, names).status() == 200 and palette_of(dee).size == names.size
  })
}

// ## A teammate's name that's taken

const ray_is_taken = "There's already a teammate called Ray."

test "nobody takes a teammate's name or is invited under it, even once they're disabled"
    with test_tabs {
  play(() => {
    (ray, dee, kim) = (reviewer("ray"), designer("dee"), keeper("kim"))
    rename_self(ray, "Ray")
    if each(false, true) {
      kim.send(Server.people.set_disabled(id_of(kim, "ray"), true))
    }

    expect kim.send(Server.people.invite("Ray", "ray2@example.com", :reviewer)) fails e
      and e.message == ray_is_taken
    expect kim.send(Server.people.list()).size == 4
    tab = dee.open_tab("/account")
    tab.type("What your teammates call you", "RAY")
    tab.click("Save name")
    expect tab.is_visible(ray_is_taken) and dee.send(Server.account.me()).name == "dee"
  })
}

test "a newcomer may have a teammate's name, but isn't let in until they change it" with test_tabs {
  play(() => {
    (_, kim) = (people.invited("Ray"), keeper("kim"))
    newcomer = account.joined_as("Ray", "new")
    tab = kim.open_tab("/people")
    if each(true, false) {
      tab.click("Let in new@example.com")
    } else {
      tab.click("Change new@example.com")
      tab.click("Make designer")
    }

    expect newcomer.send(Server.account.me()).role == :waiting
    expect tab.screen().contains("{ray_is_taken} They have to change their name first.")
    rename_self(newcomer, "Ray B")
    kim.send(Server.people.let_in(id_of(kim, "new")))
    expect newcomer.send(Server.account.me()).role == :reviewer
  })
}

test "another admin who's added by a setting gets a name of their own" {
  play(() => {
    kill()
    start(["ADMIN_EMAIL=ada@example.com"])
    expect signed_in("ada").send(Server.people.list()).map(it => it.name) == ["Admin", "Admin 2"]
  })
}

// ## Every way to get a name, or to be let in

// Each spelling, with how it reads.
const spellings: List<(UserName, Int)> = [
  ("Ray B", 1), ("ray-b", 1), (" RAY\u{A0}B\u{200B}.", 1), ("Sam", 2), ("sam!", 2), ("Sam+", 3),
  ("Tia", 4), ("Admin", 5),
]

fn reading_of(name: Str) -> Int { spellings.first_where(it => it.0 == name)?.1 else never }

fn is_held(everyone: [Person], email: Str, name: Str) -> Bool {
  everyone.any(
    it => it.email != email and it.role != :waiting and reading_of(it.name) == reading_of(name)
  )
}

fn has_namesakes(everyone: [Person]) -> Bool {
  everyone.any(it => it.role != :waiting and is_held(everyone, it.email, it.name))
}

test "a step is refused just when it would give two teammates one name" (seed: u32) {
  set_time_limit(2m)
  play(() => {
    (admin, joiners) = (signed_in("admin"), ["a", "b", "c"])
    for mailbox in joiners { _ = account.joined_as("Ray B", mailbox) }
    var rng = random.new(seed)
    for _ in 0..40 {
      everyone = admin.send(Server.people.list())
      person = rng.choice(everyone[1..]) else never
      (name, _) = rng.choice(spellings) else never
      (is_waiting, mailbox) = (person.role == :waiting, person.email.cut('@').0)
      (reply, is_clash) = match rng.below(7) {
        0..=2 if joiners.has(mailbox) and not person.is_disabled => (
          signed_in(mailbox).post_call(Server.account.rename(Edit.of(person.name, name))),
          not is_waiting and is_held(everyone, person.email, name),
        )
        3 if is_waiting and not person.is_disabled => (
          admin.post_call(Server.people.let_in(person.id)),
          is_held(everyone, person.email, person.name),
        )
        4 => (
          admin.post_call(Server.people.set_role(person.id, :designer)),
          is_held(everyone, person.email, person.name),
        )
        5 if not person.is_invited =>
          (admin.post_call(Server.people.set_disabled(person.id, not person.is_disabled)), false)
        6 if person.is_invited => (admin.post_call(Server.people.withdraw(person.id)), false)
        else => {
          email = "guest{rng.below(2)}@example.com"
          (
            admin.post_call(Server.people.invite(name, email, :reviewer)),
            is_held(everyone, email, name),
          )
        }
      }

      expect reply.status() == if is_clash { 400 } else { 200 }
      after = admin.send(Server.people.list())
      expect not has_namesakes(after) and (after == everyone or not is_clash)
      wait(1s)
    }
  })
}

test "of several who reach for one name at once, just one teammate ends up with it" (
  delays: [Delay; 4],
) {
  set_time_limit(2m)
  play(() => {
    (admin, sam) = (signed_in("admin"), people.invited("Sam").0)
    newcomer = account.joined_as("Tia", "new")
    id = id_of(admin, "new")
    _ = tasks.map_index(4, i => {
      wait(1ms * delays[i])
      match i {
        0 => sam.post_call(Server.account.rename(Edit.of("Sam", "Ray B")))
        1 => admin.post_call(Server.people.let_in(id))
        2 => newcomer.post_call(Server.account.rename(Edit.of("Tia", "ray-b")))
        else => admin.post_call(Server.people.invite("Ray B", "ray@example.com", :reviewer))
      }
    })

    everyone = admin.send(Server.people.list())
    expect everyone.count(it => it.role != :waiting and reading_of(it.name) == 1) == 1
  })
}
