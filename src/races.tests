// People act at the same time, from screens that all show the same register. Whatever the timing,
// the replies and the register have to be what the model gives for some order of their steps.
import tasks
import server/scenarios { set_disk_fault, wait }
import ./helpers { Delay, blue, green, navy, orange }
import ./history
import ./main { play }
import ./model { Model, Person, Step }
import ./players { Players, ballot, is_accepted, plan }
import ./readback

with scenarios

type Move = (Person, Step)

// Revenue shares Profit with Cost, and Margin and Spare are in no chart. Sam has cleared two
// proposals, navy for Revenue and green for Cost, but not against each other. Kim has cleared a
// third, which swaps their shades.
data Ready {
  model: Model,
  revenue: Text,
  cost: Text,
  margin: Text,
  spare: Text,
  profit: Text,
  to_navy: Text,
  to_green: Text,
  swap: Text,
}

fn get_ready(team: Players) -> Ready {
  var model = Model {}
  for (name, shade) in [("Revenue", blue), ("Cost", orange), ("Margin", 0), ("Spare", 1)] {
    team.step(edit model, :dee, :add_color(name, shade))
  }

  [revenue, cost, margin, spare] = model.colors.map(it => it.id) else never
  team.step(edit model, :dee, :add_chart("Profit", [revenue, cost]))
  for (id, shade, neighbor) in [(revenue, navy, orange), (cost, green, blue)] {
    team.step(edit model, :dee, :propose([(id, shade)]))
    team.step(edit model, :sam, :judge(shade, neighbor, true, ""))
  }

  team.step(edit model, :dee, :propose([(revenue, orange), (cost, blue)]))
  team.step(edit model, :kim, :judge(blue, orange, true, ""))
  [to_navy, to_green, swap] = model.proposals.map(it => it.id) else never
  Ready { model, revenue, cost, margin, spare, profit: model.charts[0].id, to_navy, to_green, swap }
}

// How many milliseconds each move waits. On a slow disk, one is still being saved when the next
// arrives. Each generated timing is also run with another order of the server's tasks.
data Timing { delays: [Delay; 5], is_disk_slow: Bool }

// Returns which of the moves were accepted.
fn race(timing: Timing, moves_from: fn(Ready) -> List<Move>) -> List<Bool> {
  var accepted = List<Bool>()
  play(() => {
    team = players.sign_everyone_in()
    ready = get_ready(team)
    moves = moves_from(ready)
    if timing.is_disk_slow { set_disk_fault(:slow(20ms)) }
    replies = tasks.map_index(moves.size, i => {
      wait(1ms * timing.delays[i])
      team.post(moves[i].0, moves[i].1, seen: ready.model)
    })

    accepted = replies.map(reply => is_accepted(reply))
    entries = team.of(:ray).send(Server.history.list(none)).entries
    deeds = entries.reversed().map(it => players.as_logged(it).0)
    endings = orders_of(moves.size).filter_map(order => {
      var model = copy ready.model
      for i in order {
        (who, step) = moves[i]
        is_allowed = model.allows(who, step) and is_as_seen(model, ready.model, who, step)
        if is_allowed != accepted[i] { return none }
        if is_allowed and not team.follow(edit model, who, step, replies[i]) { return none }
      }

      if model.history.map(it => it.0) == deeds { model } else { none }
    })

    expect not endings.is_empty()
    readback.check_every_query(team, endings[0], :kim)
  })

  accepted
}

// A step that decides or edits is refused if what it's about has changed since the screen showed
// it.
fn is_as_seen(now: Model, seen: Model, who: Person, step: Step) -> Bool {
  match step {
    :judge(a, b, _, _) | :take_back(a, b) => ballot(now, who, a, b) == ballot(seen, who, a, b)
    :edit_chart(id, _) | :remove_chart(id) => now.chart(id) == seen.chart(id)
    :remove_color(id) => now.color(id) == seen.color(id)
    :adopt(id) => plan(now, id) == plan(seen, id)
      and seen.grounds(id).all(it => now.grounds(id).has(it))
      and now.warnings(id).all(it => seen.warnings(id).any(shown => shown.0 == it.0))
      and Set.of(now.grounds(id).map(it => (it.0, it.1)))
        == Set.of(seen.grounds(id).map(it => (it.0, it.1)))
    else => true
  }
}

fn orders_of(count: Int) -> List<List<Int>> {
  if count == 0 { return [[]] }
  orders_of(count - 1).flat_map(rest => {
    List.filled_by(count, at => rest[..at] + [count - 1] + rest[at..])
  })
}

expect orders_of(3).size == 6 and Set.of(orders_of(3)).size == 6

// ## An adoption, against what would stop it

type Obstacle =
  | objection
  | nearby_objection
  | taken_back
  | changed_mind
  | edited_chart
  | new_chart
  | neighbors_shade

fn adoption_and(obstacle: Obstacle, ready: Ready) -> List<Move> {
  Ready { revenue, cost, margin, profit, to_navy, to_green, .. } = ready
  rival: Move = match obstacle {
    :objection => (:ray, :judge(orange, navy, false, ""))
    :nearby_objection => (:ray, :judge(orange - 1, navy + 1, false, ""))
    :taken_back => (:sam, :take_back(navy, orange))
    :changed_mind => (:sam, :judge(navy, orange, false, ""))
    :edited_chart => (:dee, :edit_chart(profit, [revenue, cost, margin]))
    :new_chart => (:dee, :add_chart("Growth", [margin, revenue]))
    :neighbors_shade => (:kim, :adopt(to_green))
  }

  [(:kim, :adopt(to_navy)), rival]
}

test "an adoption races an objection, a judgment taken back, a chart's edit or another adoption" (
  timing: Timing,
) {
  set_time_limit(5m)
  obstacle = Obstacle.all[each(0..Obstacle.all.size)]
  _ = race(timing, ready => adoption_and(obstacle, ready))
}

// This also shows that the timings above reach both endings.
test "a millisecond decides an adoption's race, even while the first to arrive is being saved" {
  (obstacle, is_disk_slow) = (Obstacle.all[each(0..Obstacle.all.size)], each(false, true))
  (delays, expected): ([Delay; 5], List<Bool>) = if each(true, false) {
    ([0, 1, 0, 0, 0], [true, obstacle != :neighbors_shade])
  } else {
    ([1, 0, 0, 0, 0], [false, true])
  }

  expect race(Timing { delays, is_disk_slow }, ready => adoption_and(obstacle, ready)) == expected
}

test "two adoptions race an objection, a judgment taken back and a chart's edit, all at once" (
  timing: Timing,
) {
  _ = race(timing, it => [
    (:kim, :adopt(it.to_navy)),
    (:kim, :adopt(it.to_green)),
    (:ray, :judge(green, blue, false, "")),
    (:sam, :take_back(navy, orange)),
    (:dee, :edit_chart(it.profit, [it.revenue, it.cost, it.margin])),
  ])
}

// ## Other races

test "a proposal that's adopted, declined and withdrawn at once closes just one way" (
  timing: Timing,
) {
  accepted = race(timing, it => [
    (:kim, :adopt(it.to_navy)),
    (:kim, :decline(it.to_navy)),
    (:dee, :withdraw(it.to_navy)),
  ])
  expect accepted.count(it => it) == 1
}

test "two proposals that overlap are adopted whole or not at all" (timing: Timing) {
  accepted = race(timing, it => [
    (:kim, :adopt(it.swap)),
    (:kim, :adopt(it.to_navy)),
    (:kim, :adopt(it.to_green)),
    (:ray, :judge(orange, blue, false, "")),
  ])
  expect accepted[..3].count(it => it) == 1
}

test "renaming a color doesn't undo its adoption" (timing: Timing) {
  _ = race(timing, it => [(:kim, :adopt(it.to_navy)), (:dee, :rename(it.revenue, "Income"))])
}

test "a color is either removed or put to use" (timing: Timing) {
  accepted = race(timing, it => [
    (:dee, :remove_color(it.spare)),
    (:kim, :add_chart("Growth", [it.spare, it.cost])),
    (:kim, :propose([(it.spare, navy)])),
  ])
  expect accepted == [true, false, false] or accepted == [false, true, true]
}

test "two designers can't both take a name, or both propose a shade" (timing: Timing) {
  accepted = race(timing, it => [
    (:dee, :add_color("Tax", 2)),
    (:kim, :rename(it.spare, "TAX")),
    (:dee, :propose([(it.margin, navy)])),
    (:kim, :propose([(it.margin, navy)])),
  ])
  expect accepted[0] != accepted[1] and accepted[2] != accepted[3]
}

test "imports that overlap, or race an adoption, are each saved whole or not at all" (
  timing: Timing,
) {
  set_time_limit(5m)
  accepted = race(timing, it => [
    (:dee, :import_colors([("Tax", 2), ("Fees", 3), ("revenue", blue)])),
    (:kim, :import_colors([("Rent", 4), ("TAX", 2), ("FEES", 5)])),
    (:dee, :import_colors([("tax", 2)])),
    (:kim, :adopt(it.to_navy)),
  ])
  expect accepted[0] != accepted[1] and accepted[2] and accepted[3]
}

test "a designer can't catch a name just as it's given up" (timing: Timing) {
  accepted = race(timing, it => [
    (:kim, :rename(it.cost, "Old cost")),
    (:dee, :rename(it.spare, "Cost")),
    (:dee, :add_color("COST", 2)),
  ])
  expect accepted == [true, false, false]
}

test "reviewers don't get in each other's way, but one's own two windows do" (timing: Timing) {
  accepted = race(timing, _ => [
    (:ray, :judge(blue, orange, false, "")),
    (:dee, :judge(orange, blue, true, "")),
    (:sam, :judge(navy, orange, false, "")),
    (:sam, :take_back(orange, navy)),
  ])
  expect accepted[0] and accepted[1] and accepted[2] != accepted[3]
}
