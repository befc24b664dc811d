// Rows that an earlier release could save, and this one can't.
import calls { Edit }
import test_tabs { css, role }
import server/members
import server/rules
import server/saved_state { Tx }
import server/scenarios { TestClient, kill, start }
import ./account { signed_in }
import ./helpers {
  add_color, blue, choose_vision, deeds, designer, green, palette_of, propose, record_of, reviewer,
  say,
}
import ./history
import ./importing
import ./main { settings_for_scenes }
import ./palette { Label }
import ./people { id_of }
import ./register { Color, Name }
import ./roles { Role }
import ./state { State, database }

with scenarios

fn main_on_old_rows() -> u8 {
  save_old_rows() catch _ { return 1 }
  main.main()
}

// These settings say what to save. NAMESAKE is the address of an admin who's called "RAY", and
// LOOKALIKE is that of one who's called "Pat O’Brien", and has entered `old_names`.
// LEAVER is the id of someone who has been disabled.
fn save_old_rows() {
  with saved_state.Store = database.open(state.store_options) {
    members.add_admin_from_env_with(
      "NAMESAKE",
      "ADMIN_PASSWORD",
      database,
      Role.admin.rank(),
      (draft, admin) => { draft.state.names.insert(admin.id, "RAY") },
    )

    members.add_admin_from_env_with(
      "LOOKALIKE",
      "ADMIN_PASSWORD",
      database,
      Role.admin.rank(),
      (draft, admin) => {
        draft.state.names.insert(admin.id, "Pat O’Brien")
        save_old_names(edit draft.state, edit draft.tx) catch e { panic("{e.message}") }
      },
    )

    id = Env.get("LEAVER") else return
    database.change(rules.no_caller(), (_, tx) => {
      members.disable(edit tx, id, members.allowed_by_app(), database)
    })
  }
}

const old_names: List<Name> = ["Margin %", "Margin%", "Men's wear", "Men’s wear", "\u{202E}xat"]

// Each color's id and shade are its place in the list.
fn save_old_names(edit db: State, edit tx: Tx) {
  edit register = db.register_to(:design, tx)
  for i, name in old_names {
    register.colors.insert("{i}", Color { name, usage: "", shade: i })
    history.record(edit register, edit tx, "added the color {name}", [i])
  }

  // Former names were then filed under their slugs.
  register.former_names.insert(("0", "kids’-wear"), "Kids’ wear")
}

fn play(scene: fn()) {
  scenarios.run(main_on_old_rows, settings: settings_for_scenes(), scene)
}

test "two teammates who already have one name can both carry on" {
  play(() => {
    ray = reviewer("ray")
    kill()
    start(["NAMESAKE=other@example.com"])
    other = signed_in("other")
    for person in [ray, other] { say(person, blue, green, :distinct) }
    expect record_of(ray, blue, green).opinions.map(it => it.reviewer) == ["ray", "RAY"]
    id = id_of(other, "ray")
    for is_disabled in [true, false] { other.send(Server.people.set_disabled(id, is_disabled)) }
    other.send(Server.people.set_role(id, :designer))
    for (was, name) in [("RAY", "RAY"), ("RAY", "Ray"), ("Ray", "Ray B")] {
      _ = other.send(Server.account.rename(Edit.of(was, name)))
    }

    expect other.send(Server.account.rename(Edit.of("Ray B", "Ray"))) fails e and e.kind is :invalid
  })
}

// Returns two people whose names now count as one.
fn start_with_lookalikes() -> (TestClient, TestClient) {
  pat = reviewer("pat")
  _ = pat.send(Server.account.rename(Edit.of("pat", "Pat O'Brien")))
  kill()
  start(["LOOKALIKE=other@example.com"])
  (signed_in("pat"), signed_in("other"))
}

test "names that now count as one, or that have an override, keep working" with test_tabs {
  set_time_limit(2m)
  play(() => {
    (pat, other) = start_with_lookalikes()
    for person in [pat, other] { say(person, blue, green, :distinct) }
    expect record_of(pat, blue, green).opinions.map(it => it.reviewer)
      == ["Pat O'Brien", "Pat O’Brien"]
    for i, name in old_names {
      _ = propose(other, "{i}", blue)
      was = Label { name, usage: "" }
      _ = other.send(Server.palette.relabel("{i}", Edit.of(was, Label { ..was, usage: "Kept" })))
    }

    tab = other.open_tab("/")
    tab.click("Export")
    expect tab.texts(css("dialog pre"))[0].words().list().filter(it => it.starts_with("--")) == [
      `--chart-margin-\%:`,
      `--chart-margin\%:`,
      "--chart-men-s-wear:",
      "--chart-men’s-wear:",
      "--chart-xat:",
    ]
    tab.click(role(:tab, "JSON"))
    tab.click("Copy code")
    before = (palette_of(pat), deeds(pat))
    imported = other.send(Server.importing.paste(tab.copied() else never))
    expect (imported.added, imported.already_there) == (0, 5)
    expect (palette_of(pat), deeds(pat)) == before
  })
}

test "a name that was given up under an earlier release is compared as names are now" {
  play(() => {
    _ = start_with_lookalikes()
    expect add_color(designer("dee"), each("Kids’ wear", "Kids' wear"), blue) fails e
      and e.message.starts_with("Margin % used to have that name.")
  })
}

test "someone who was already disabled has their color vision hidden until they're enabled" {
  play(() => {
    (ray, admin) = (reviewer("ray"), signed_in("admin"))
    choose_vision(ray, :deutan, is_shared: true)
    say(ray, blue, green, :distinct)
    id = id_of(admin, "ray")
    kill()
    start(["LEAVER={id}"])
    expect record_of(admin, blue, green).opinions[0].vision is none
    admin.send(Server.people.set_disabled(id, false))
    expect record_of(admin, blue, green).opinions[0].vision == :deutan
  })
}
