// No two people who have been invited or let in are given the same name.
import calls { Edit }
import random
import tasks
import test_tabs
import server/scenarios { TestClient, kill, start, wait }
import ./account { UserName, joined, signed_in }
import ./helpers { Delay, designer, keeper, rename_self, reviewer }
import ./main { play }
import ./people { Person, id_of }

with scenarios

const taken = "There's already a teammate called Ray."

test "nobody takes a teammate's name or is invited under it, even once they're disabled"
    with test_tabs {
  play(() => {
    (ray, dee, kim) = (reviewer("ray"), designer("dee"), keeper("kim"))
    rename_self(ray, "Ray")
    if each(false, true) {
      kim.send(Server.people.set_disabled(id_of(kim, "ray"), true))
    }

    expect kim.send(Server.people.invite("Ray", "ray2@example.com", :reviewer)) fails e
      and e.message == taken
    expect kim.send(Server.people.list()).size == 4
    tab = dee.open_tab("/account")
    tab.type("What your teammates call you", "RAY")
    tab.click("Save name")
    expect tab.is_visible(taken) and dee.send(Server.account.me()).name == "dee"
  })
}

test "a newcomer may have a teammate's name, but isn't let in until they change it" with test_tabs {
  play(() => {
    (_, kim) = (people.invited("Ray"), keeper("kim"))
    newcomer = account.joined_as("Ray", "new")
    tab = kim.open_tab("/people")
    if each(true, false) {
      tab.click("Let in new@example.com")
    } else {
      tab.click("Change new@example.com")
      tab.click("Make designer")
    }

    expect newcomer.send(Server.account.me()).role == :waiting
    expect tab.screen().contains("{taken} They have to change their name first.")
    rename_self(newcomer, "Ray B")
    kim.send(Server.people.let_in(id_of(kim, "new")))
    expect newcomer.send(Server.account.me()).role == :reviewer
  })
}

test "another admin who's added by a setting gets a name of their own" {
  play(() => {
    kill()
    start(["ADMIN_EMAIL=ada@example.com"])
    expect signed_in("ada").send(Server.people.list()).map(it => it.name) == ["Admin", "Admin 2"]
  })
}

// ## Every way to get a name, or to be let in

// Each spelling, with how it reads.
const spellings: List<(UserName, Int)> = [
  ("Ray B", 1), ("ray-b", 1), (" RAY\u{A0}B\u{200B}.", 1), ("Sam", 2), ("sam!", 2), ("Sam+", 3),
  ("Tia", 4), ("Admin", 5),
]

fn reading_of(name: Str) -> Int { spellings.first_where(it => it.0 == name)?.1 else never }

fn is_held(everyone: [Person], email: Str, name: Str) -> Bool {
  everyone.any(
    it => it.email != email and it.role != :waiting and reading_of(it.name) == reading_of(name)
  )
}

fn has_namesakes(everyone: [Person]) -> Bool {
  everyone.any(it => it.role != :waiting and is_held(everyone, it.email, it.name))
}

test "a step is refused just when it would give two teammates one name" (seed: u32) {
  set_time_limit(2m)
  play(() => {
    (admin, joiners) = (signed_in("admin"), ["a", "b", "c"])
    for mailbox in joiners { _ = account.joined_as("Ray B", mailbox) }
    var rng = random.new(seed)
    for _ in 0..40 {
      everyone = admin.send(Server.people.list())
      person = rng.choice(everyone[1..]) else never
      (name, _) = rng.choice(spellings) else never
      (is_waiting, mailbox) = (person.role == :waiting, person.email.cut('@').0)
      (reply, is_clash) = match rng.below(7) {
        0..=2 if joiners.has(mailbox) and not person.is_disabled => (
          signed_in(mailbox).post_call(Server.account.rename(Edit.of(person.name, name))),
          not is_waiting and is_held(everyone, person.email, name),
        )
        3 if is_waiting and not person.is_disabled => (
          admin.post_call(Server.people.let_in(person.id)),
          is_held(everyone, person.email, person.name),
        )
        4 => (
          admin.post_call(Server.people.set_role(person.id, :designer)),
          is_held(everyone, person.email, person.name),
        )
        5 if not person.is_invited =>
          (admin.post_call(Server.people.set_disabled(person.id, not person.is_disabled)), false)
        6 if person.is_invited => (admin.post_call(Server.people.withdraw(person.id)), false)
        else => {
          email = "guest{rng.below(2)}@example.com"
          (
            admin.post_call(Server.people.invite(name, email, :reviewer)),
            is_held(everyone, email, name),
          )
        }
      }

      expect reply.status() == if is_clash { 400 } else { 200 }
      after = admin.send(Server.people.list())
      expect not has_namesakes(after) and (after == everyone or not is_clash)
      wait(1s)
    }
  })
}

test "of several who reach for one name at once, just one teammate ends up with it" (
  delays: [Delay; 4],
) {
  set_time_limit(2m)
  play(() => {
    (admin, sam) = (signed_in("admin"), people.invited("Sam").0)
    newcomer = account.joined_as("Tia", "new")
    id = id_of(admin, "new")
    _ = tasks.map_index(4, i => {
      wait(1ms * delays[i])
      match i {
        0 => sam.post_call(Server.account.rename(Edit.of("Sam", "Ray B")))
        1 => admin.post_call(Server.people.let_in(id))
        2 => newcomer.post_call(Server.account.rename(Edit.of("Tia", "ray-b")))
        else => admin.post_call(Server.people.invite("Ray B", "ray@example.com", :reviewer))
      }
    })

    everyone = admin.send(Server.people.list())
    expect everyone.count(it => it.role != :waiting and reading_of(it.name) == 1) == 1
  })
}
