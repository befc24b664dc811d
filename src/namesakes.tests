// No two people who have been invited or let in are given the same name.
import calls { Edit }
import test_tabs
import server/scenarios { TestClient, kill, start }
import ./account { UserName, joined, signed_in }
import ./helpers { designer, keeper, reviewer }
import ./main { play }
import ./people { id_of }

with scenarios

fn rename(person: TestClient, name: UserName) {
  _ = person.send(Server.account.rename(Edit.of(person.send(Server.account.me()).name, name)))
}

const taken = "There's already a teammate called Ray."

test "nobody takes a teammate's name or is invited under it, even once they're disabled"
    with test_tabs {
  play(() => {
    (ray, dee, kim) = (reviewer("ray"), designer("dee"), keeper("kim"))
    rename(ray, "Ray")
    if each(false, true) {
      kim.send(Server.people.set_disabled(id_of(kim, "ray"), true))
    }

    expect kim.send(Server.people.invite("Ray", "ray2@example.com", :reviewer)) fails e
      and e.message == taken
    expect kim.send(Server.people.list()).size == 4
    tab = dee.open_tab("/account")
    tab.type("What your teammates call you", "RAY")
    tab.click("Save name")
    expect tab.is_visible(taken) and dee.send(Server.account.me()).name == "dee"
  })
}

test "a newcomer may have a teammate's name, but isn't let in until they change it" with test_tabs {
  play(() => {
    (_, kim) = (people.invited("Ray"), keeper("kim"))
    newcomer = account.joined_as("Ray", "new")
    tab = kim.open_tab("/people")
    if each(true, false) {
      tab.click("Let in new@example.com")
    } else {
      tab.click("Change new@example.com")
      tab.click("Make designer")
    }

    expect newcomer.send(Server.account.me()).role == :waiting
    expect tab.screen().contains("{taken} They have to change their name first.")
    rename(newcomer, "Ray B")
    kim.send(Server.people.let_in(id_of(kim, "new")))
    expect newcomer.send(Server.account.me()).role == :reviewer
  })
}

test "another admin who's added by a setting gets a name of their own" {
  play(() => {
    kill()
    start(["ADMIN_EMAIL=ada@example.com"])
    expect signed_in("ada").send(Server.people.list()).map(it => it.name) == ["Admin", "Admin 2"]
  })
}
