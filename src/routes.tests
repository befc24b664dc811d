// How often one account may save.
import calls { Edit, Seen }
import tasks
import test_tabs
import server/scenarios { Reply, TestClient, start, wait }
import ../share/shades { Shade }
import ./account { joined, signed_in }
import ./helpers { add_chart, add_color }
import ./judging { Ballot }
import ./main { play }
import ./teams { finance }

with scenarios

fn judge_unseen(person: TestClient, shade: Shade) -> Reply {
  ballot = Ballot { first: shade, second: 0xFFFFFF, revision: 0 }
  person.post_call(Server.judging.judge(Seen.of(ballot), :distinct, ""))
}

test "most of a flood is refused and saves nothing, while others' saves succeed" {
  set_time_limit(2m)
  play(() => {
    team = finance()
    entries_before = scenarios.stored_rows("register.history").size
    statuses = tasks
      .map_index(20, script => {
        List.filled_by(50, i => {
          if script == 0 and i % 5 == 0 { expect judge_unseen(team.dee, i).status() == 200 }
          wait(20ms)
          judge_unseen(team.ray, script * 50 + i).status()
        })
      })
      .flat_map(it => it)

    saved = statuses.count(it => it == 200)
    expect 40 <= saved <= 100 and saved + statuses.count(it => it == 429) == 1000
    expect team.ray.send(Server.review.my_judgments()).size == saved
    expect scenarios.stored_rows("register.history").size == entries_before + saved + 10
  })
}

test "an account has one allowance, whatever its role, its session or what it saves" {
  set_time_limit(2m)
  (mailbox, per_second) = (each("new", "admin"), each(20, 5))
  play(() => {
    if per_second != 20 { start(["SAVES_PER_SECOND={per_second}"]) }
    _ = joined("new")
    sessions = [signed_in(mailbox), signed_in(mailbox)]
    wait(1m)

    // It may save two seconds' worth at once, however long it has rested.
    (began, kinds) = (Clock.monotonic(), if mailbox == "new" { 2 } else { 4 })
    var saved = 0
    for i in 0..200 {
      reply = save_something(sessions[i / 4 % 2], kind: i % kinds, number: i)
      expect reply.status() == 200 or reply.status() == 429
      if reply.status() == 200 { saved += 1 }
    }

    refill = (Clock.monotonic() - began).ms() * per_second / 1000
    expect saved < 200 and (saved - 2 * per_second - refill).abs() <= 2
    wait(1s)
    expect save_something(sessions[0], kind: 0, number: 200).status() == 200
  })
}

// The first two kinds are all that a newcomer can save. Their reads are never refused.
fn save_something(person: TestClient, kind: Int, number: Int) -> Reply {
  match kind {
    0 => {
      was = person.send(Server.account.me()).name
      person.post_call(Server.account.rename(Edit.of(was, "Name {number}")))
    }
    1 => {
      was = person.send(Server.visions.mine())
      person.post_call(Server.visions.choose(was.revision, was.choice))
    }
    2 => judge_unseen(person, number)
    else =>
      person.post_call(Server.people.invite("Guest {number}", "{number}@example.com", :reviewer))
  }
}

test "a reviewer who answers two pairs a second is never refused" with test_tabs {
  set_time_limit(2m)
  play(() => {
    (ray, dee) = (helpers.reviewer("ray"), helpers.designer("dee"))
    _ = add_chart(dee, "All", List.filled_by(11, i => add_color(dee, "Color {i}", i * 0x111111)))
    tab = ray.open_tab("/review")
    for _ in 0..50 {
      wait(500ms)
      tab.click("I can tell them apart")
    }

    expect ray.send(Server.review.my_judgments()).size == 50 and tab.is_visible("5 pairs left")
    expect not tab.received_text().contains("too_many")
  })
}
