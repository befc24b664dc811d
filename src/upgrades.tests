// Rows that an earlier release could save, and this one can't.
import calls { Edit }
import server/members
import server/rules
import server/saved_state
import server/scenarios { kill, start }
import ./account { signed_in }
import ./helpers { blue, choose_vision, green, record_of, reviewer, say }
import ./main { settings_for_scenes }
import ./people { id_of }
import ./roles { Role }
import ./state { database }

with scenarios

fn main_on_old_rows() -> u8 {
  save_old_rows() catch _ { return 1 }
  main.main()
}

// These settings say what to save. NAMESAKE is the address of an admin who's called "RAY", and
// LEAVER is the id of someone who has been disabled.
fn save_old_rows() {
  with saved_state.Store = database.open(state.store_options) {
    members.add_admin_from_env_with(
      "NAMESAKE",
      "ADMIN_PASSWORD",
      database,
      Role.admin.rank(),
      (draft, admin) => { draft.state.names.insert(admin.id, "RAY") },
    )

    id = Env.get("LEAVER") else return
    database.change(rules.no_caller(), (_, tx) => {
      members.disable(edit tx, id, members.allowed_by_app(), database)
    })
  }
}

fn play(scene: fn()) {
  scenarios.run(main_on_old_rows, settings: settings_for_scenes(), scene)
}

test "two teammates who already have one name can both carry on" {
  play(() => {
    ray = reviewer("ray")
    kill()
    start(["NAMESAKE=other@example.com"])
    other = signed_in("other")
    for person in [ray, other] { say(person, blue, green, :distinct) }
    expect record_of(ray, blue, green).opinions.map(it => it.reviewer) == ["ray", "RAY"]
    id = id_of(other, "ray")
    for is_disabled in [true, false] { other.send(Server.people.set_disabled(id, is_disabled)) }
    other.send(Server.people.set_role(id, :designer))
    for (was, name) in [("RAY", "RAY"), ("RAY", "Ray"), ("Ray", "Ray B")] {
      _ = other.send(Server.account.rename(Edit.of(was, name)))
    }

    expect other.send(Server.account.rename(Edit.of("Ray B", "Ray"))) fails e and e.kind is :invalid
  })
}

test "someone who was already disabled has their color vision hidden until they're enabled" {
  play(() => {
    (ray, admin) = (reviewer("ray"), signed_in("admin"))
    choose_vision(ray, :deutan, is_shared: true)
    say(ray, blue, green, :distinct)
    id = id_of(admin, "ray")
    kill()
    start(["LEAVER={id}"])
    expect record_of(admin, blue, green).opinions[0].vision is none
    admin.send(Server.people.set_disabled(id, false))
    expect record_of(admin, blue, green).opinions[0].vision == :deutan
  })
}
