import random
import test_tabs { BrowserTab }
import server/scenarios { Reply, anonymous, becomes_true, wait }
import server/two_worlds
import ./account { signed_in }
import ./helpers { adopt, blue, choose_vision, green, navy, orange, propose, record_of, say }
import ./importing
import ./main { play }
import ./people
import ./players
import ./proposals
import ./teams { Team, finance }

with scenarios

const caution = "Nobody who has said they're colorblind has judged it against Cost."

test "a reviewer's color vision is shown with their judgments only while they share it"
    with test_tabs {
  play(() => {
    team = finance()
    say(team.ray, navy, orange, :distinct)
    kim = team.kim.open_tab("/proposals/{propose(team.dee, team.revenue, navy)}")
    ray = team.ray.open_tab("/account")
    ray.type("How you see color", "deutan")
    for is_shared in [true, false] {
      ray.click("Show this beside my judgments")
      ray.click("Save color vision")
      kim.reload()
      who = if is_shared { "ray (deutan)" } else { "ray" }
      expect kim.is_visible("{who} can tell them apart.")
      expect kim.is_visible(caution) != is_shared
    }

    expect team.ray.send(Server.visions.mine()).choice
      == VisionChoice { kind: :deutan, is_shared: false }
    ray.type("How you see color", "")
    ray.click("Save color vision")
    expect team.ray.send(Server.visions.mine()).choice.kind is none
  })
}

test "any kind of color blindness lifts the caution, but sharing typical vision doesn't" {
  kind = Vision.all[each(0..Vision.all.size)]
  play(() => {
    team = finance()
    choose_vision(team.ray, kind, is_shared: true)
    say(team.ray, navy, orange, :distinct)
    id = propose(team.dee, team.revenue, navy)
    cautions = team.kim.send(Server.proposals.one(id)).cautions
    expect if kind == :typical { cautions == [caution] } else { cautions.is_empty() }
  })
}

test "someone's color vision isn't shown while they're disabled, though their judgments count" {
  play(() => {
    team = finance()
    choose_vision(team.ray, :deutan, is_shared: true)
    say(team.ray, navy, orange, :distinct)
    (id, ray_id) = (propose(team.dee, team.revenue, navy), people.id_of(team.kim, "ray"))
    for is_disabled in [true, false] {
      team.kim.send(Server.people.set_disabled(ray_id, is_disabled))
      record = record_of(team.kim, navy, orange)
      expect record.standing == :cleared and record.opinions.map(it => it.reviewer) == ["ray"]
      expect (record.opinions[0].vision == :deutan) != is_disabled
      expect team.kim.send(Server.proposals.one(id)).cautions.has(caution) == is_disabled
    }
  })
}

test "a late request to share a color vision is refused, even if it's been shared and hidden again since"
    with test_tabs {
  play(() => {
    team = finance()
    say(team.ray, navy, orange, :distinct)
    for is_shared in [true, false] { choose_vision(team.ray, :deutan, is_shared) }
    tab = team.ray.open_tab("/account")
    tab.click("Show this beside my judgments")
    tab.set_network(:late_request(1s))
    tab.click("Save color vision")
    for is_shared in [true, false] { choose_vision(team.ray, :deutan, is_shared) }
    wait(5s)
    expect record_of(team.kim, navy, orange).opinions[0].vision is none
    expect tab.is_visible("You've made another choice since, in another window. Look again.")
    tab.click("Save color vision")
    expect record_of(team.kim, navy, orange).opinions[0].vision == :deutan
  })
}

test "a request to hide a color vision gets through, even if what's shared has changed since"
    with test_tabs {
  play(() => {
    team = finance()
    say(team.ray, navy, orange, :distinct)
    choose_vision(team.ray, :deutan, is_shared: true)
    tab = team.ray.open_tab("/account")
    tab.click("Show this beside my judgments")
    tab.set_network(:late_request(1s))
    tab.click("Save color vision")
    choose_vision(team.ray, :protan, is_shared: true)
    wait(3s)
    expect record_of(team.kim, navy, orange).opinions[0].vision is none
    expect not tab.is_checked("Show this beside my judgments")
  })
}

const box = "Show this beside my judgments"
const save = "Save color vision"
const hidden_deutan = VisionChoice { kind: :deutan, is_shared: false }

// Ray has judged a pair and shares Deutan. He has his account open in two windows.
fn two_windows() -> (Team, BrowserTab, BrowserTab) {
  team = finance()
  say(team.ray, navy, orange, :distinct)
  choose_vision(team.ray, :deutan, is_shared: true)
  (team, team.ray.open_tab("/account"), team.ray.open_tab("/account", browser: "phone"))
}

fn seen_by_kim(team: Team) -> Vision? { record_of(team.kim, navy, orange).opinions[0].vision }

test "hiding a color vision that's hidden already is accepted, and stops a slow request to share it"
    with test_tabs {
  play(() => {
    (team, a, b) = two_windows()
    if each(true, false) { a.set_network(:offline) }

    a.click(box)
    b.type("How you see color", "")
    b.click(save)
    wait(10s)
    b.type("How you see color", "deutan")
    b.click(box)
    b.set_network(:late_request(5s))
    b.click(save)
    wait(1s)
    a.click(save)
    a.set_network(:ok)
    for _ in 0..20 {
      expect seen_by_kim(team) is none
      wait(500ms)
    }

    expect team.ray.send(Server.visions.mine()).choice == hidden_deutan
    expect b.is_visible("You've made another choice since, in another window. Look again.")
    a.click(box)
    a.click(save)
    expect seen_by_kim(team) == :deutan
  })
}

const kinds: List<Vision?> = [none, :deutan, :protan]

test "one press hides a color vision, whatever was saved meanwhile, even if the page hasn't heard"
    with test_tabs {
  set_time_limit(2m)
  play(() => {
    (team, tab, _) = two_windows()
    if each(true, false) { tab.click(box) } else { tab.type("How you see color", "") }
    tab.set_network(each(:ok, :offline), optional: true)
    choose_vision(team.ray, kinds[each(0..3)], is_shared: each(true, false))
    wait(5s)
    revision = team.ray.send(Server.visions.mine()).revision
    tab.click(save)
    tab.set_network(:ok)
    expect becomes_true(20s, () => tab.is_visible("Your choice has been saved."))
    expect seen_by_kim(team) is none and team.ray.send(Server.visions.mine()).revision > revision
  })
}

test "one press hides a color vision while the same page is still saving a choice to share it"
    with test_tabs {
  play(() => {
    (team, tab, _) = two_windows()
    tab.type("How you see color", "protan")
    tab.set_network(each(:late_request(1.5s), :late_reply(1.5s), :offline))
    tab.click(save)
    tab.click(box)
    wait(each(1s, 3s))
    tab.click(save)
    tab.set_network(:ok)
    wait(20s)
    expect seen_by_kim(team) is none and not tab.is_checked(box)
  })
}

test "a choice to share a color vision that was begun before it was hidden takes a second look"
    with test_tabs {
  play(() => {
    (team, tab, _) = two_windows()
    tab.type("How you see color", "protan")
    choose_vision(team.ray, kinds[each(0..3)], is_shared: false)
    wait(10s)
    tab.click(save)
    expect seen_by_kim(team) is none
  })
}

test "a color vision is shown only if the latest choice, from any screen, was to share it" (
  seed: u32,
) {
  play(() => {
    team = finance()
    say(team.ray, navy, orange, :distinct)
    var rng = random.new(seed), shown: Vision? = none

    // A screen is drawn after each choice that's saved.
    var screens = [team.ray.send(Server.visions.mine())][..].list()
    for _ in 0..30 {
      age = rng.below(min(screens.size, 4))
      screen = screens[screens.size - 1 - age]
      choice = VisionChoice { kind: kinds[rng.below(3)], is_shared: rng.chance(0.5) }
      reply = team.ray.post_call(Server.visions.choose(screen.revision, choice))
      to_show = if choice.is_shared { choice.kind } else { none }
      expect players.is_accepted(reply) == (age == 0 or to_show is none)
      if players.is_accepted(reply) {
        shown = to_show
        screens.push(team.ray.send(Server.visions.mine()))
      }

      expect record_of(team.kim, navy, orange).opinions[0].vision == shown
      wait(1s)
    }
  })
}

test "not even an admin can tell whether someone has a color vision that they don't share" {
  set_time_limit(5m)
  two_worlds.run(play, worlds => {
    (team, admin) = (finance(), signed_in("admin"))
    say(team.ray, navy, orange, :distinct)
    _ = propose(team.dee, team.revenue, navy)
    choice = VisionChoice { kind: :protan, is_shared: false }
    _ = worlds.secretly(
      owner: team.ray,
      outsiders: [admin, anonymous()],
      () => team.ray.post_call(Server.visions.choose(0, choice)),
    )
    _ = record_of(admin, navy, orange)

    // The test tries every other call by itself.
    _ = admin.send(Server.importing.paste(`{"Tax": "#0B3C6F"}`))
    admin.send(Server.people.invite("Zed", "zed@example.com", :reviewer))
    admin.send(Server.people.withdraw(people.id_of(admin, "zed")))
  })
}

// While Ray shares this kind, he judges, and Kim reads that and adopts a shade on his word. Then he
// stops sharing it.
fn share_for_a_while(team: Team, kind: Vision, proposal_id: Str) -> Reply {
  choose_vision(team.ray, kind, is_shared: true)
  for other in [navy, blue, green] { say(team.ray, other, orange, :distinct) }
  expect record_of(team.kim, navy, orange).opinions[0].vision == kind
  expect team.kim.send(Server.proposals.one(proposal_id)).cautions.has(caution)
    == (kind == :typical)
  adopt(team.kim, proposal_id)
  team.ray.post_call(Server.visions.choose(1, VisionChoice { kind, is_shared: false }))
}

test "a color vision that's no longer shared leaves no trace in what was done meanwhile" {
  set_time_limit(5m)
  two_worlds.run(play, worlds => {
    (team, admin) = (finance(), signed_in("admin"))
    (adopted, open) =
      (propose(team.dee, team.revenue, navy), propose(team.dee, team.revenue, green))
    _ = worlds.secretly_either(
      owner: team.ray,
      outsiders: [admin, anonymous()],
      () => share_for_a_while(team, :deutan, adopted),
      () => share_for_a_while(team, :typical, adopted),
    )
    _ = record_of(admin, navy, orange)
    for id in [adopted, open] { _ = admin.send(Server.proposals.one(id)) }

    _ = admin.send(Server.importing.paste(`{"Tax": "#0B3C6F"}`))
    admin.send(Server.people.invite("Zed", "zed@example.com", :reviewer))
    admin.send(Server.people.withdraw(people.id_of(admin, "zed")))
  })
}
