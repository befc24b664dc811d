// How often one account may save.
import calls { Edit, Seen }
import tasks
import test_tabs
import server/scenarios { Reply, TestClient, anonymous, wait }
import ../share/shades { Shade }
import ./helpers { add_chart, add_color, finance }
import ./main { play }
import ./judging { Ballot }

with scenarios

fn judge_unseen(person: TestClient, shade: Shade) -> Reply {
  ballot = Ballot { first: shade, second: 0xFFFFFF, revision: 0 }
  person.post_call(Server.judging.judge(Seen.of(ballot), :distinct, ""))
}

test "most of a flood is refused and saves nothing, while others' saves succeed" {
  set_time_limit(2m)
  play(() => {
    team = finance()
    entries_before = scenarios.stored_rows("register.history").size
    statuses = tasks
      .map_index(20, script => {
        List.filled_by(50, i => {
          if script == 0 and i % 5 == 0 { expect judge_unseen(team.dee, i).status() == 200 }
          wait(20ms)
          judge_unseen(team.ray, script * 50 + i).status()
        })
      })
      .flat_map(it => it)

    saved = statuses.count(it => it == 200)
    expect 40 <= saved <= 100 and saved + statuses.count(it => it == 429) == 1000
    expect team.ray.send(Server.review.my_judgments()).size == saved
    expect scenarios.stored_rows("register.history").size == entries_before + saved + 10
  })
}

test "a reviewer who answers two pairs a second is never refused" with test_tabs {
  set_time_limit(2m)
  play(() => {
    (ray, dee) = (helpers.reviewer("ray"), helpers.designer("dee"))
    _ = add_chart(dee, "All", List.filled_by(11, i => add_color(dee, "Color {i}", i * 0x111111)))
    tab = ray.open_tab("/review")
    for _ in 0..50 {
      wait(500ms)
      tab.click("I can tell them apart")
    }

    expect ray.send(Server.review.my_judgments()).size == 50 and tab.is_visible("5 pairs left")
    expect not tab.received_text().contains("too_many")
  })
}
