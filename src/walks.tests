// Four people take random steps, on the server and in the plain model.
import random { Rng }
import server/scenarios { wait }
import ../share/shades { Shade }
import ../share/vision { Vision }
import ./helpers { blue, green, orange }
import ./main { play }
import ./model { Model, Person, Step }
import ./players
import ./readback

// There are few of each, so that steps often meet the same one.
const some_shades: List<Shade> = [0, blue, blue + 1, green, orange, 0xFFFFFF]
const names: List<Text> = ["Cost", "COST", "margin", "Revenue", "Tax", "Churn"]

const walk_length = 120

// This is none if there's nothing yet for the step that it chose. Most are by someone who may take
// them.
fn try_step(edit rng: Rng, model: Model) -> (Person, Step)? {
  anyone = try rng.choice(Person.all)
  is_careless = rng.chance(0.15)
  (dee, kim) = if is_careless { (anyone, anyone) } else { (Person.dee, Person.kim) }
  either = try rng.choice([dee, kim])
  (a, b) = (try rng.choice(some_shades), try rng.choice(some_shades))
  name = try rng.choice(names)
  color_ids = model.colors.map(it => it.id)
  chart_ids = model.charts.map(it => it.id)
  series = rng.sample(color_ids, min(color_ids.size, rng.between(2, 3)))
  open = model.open_proposals()
  (can_tell, note) = (rng.chance(0.8), if rng.chance(0.3) { "Olive" } else { "" })
  match rng.below(40) {
    0..=2 => (either, :add_color(name, a))
    3 | 29 | 30 => (either, :rename(try rng.choice(color_ids), name))
    4 => (dee, :remove_color(try rng.choice(color_ids)))
    5 | 6 if series.size > 1 and chart_ids.size < 3 =>
      (dee, :add_chart("{name} {model.history.size}", series))
    7 | 8 if series.size > 1 => (dee, :edit_chart(try rng.choice(chart_ids), series))
    9 => (dee, :remove_chart(try rng.choice(chart_ids)))
    10 | 11 => (anyone, :judge(a, b, can_tell, note))
    12 => {
      said = try rng.choice(model.judgments)
      (said.who, :judge(said.b, said.a, rng.chance(0.5), note))
    }
    13 => {
      said = try rng.choice(model.judgments)
      who = if is_careless { anyone } else { said.who }
      (who, if rng.chance(0.5) { :take_back(said.b, said.a) } else { :undo(said.b, said.a) })
    }
    14 => (either, :propose([(try rng.choice(color_ids), a)]))
    15 | 16 => {
      ids = if is_careless {
        series[min(series.size, 1)..] + color_ids[..min(color_ids.size, 1)]
      } else {
        series
      }

      (either, :propose(ids.filter_map(id => (id, try rng.choice(some_shades)))))
    }
    31 => {
      // This is part or all of an open proposal, in another order.
      shades = (try rng.choice(open)).shades
      (either, :propose(rng.sample(shades, rng.between(0, shades.size))))
    }
    17..=21 | 32..=35 => {
      (one, other) = try rng.choice(model.pairs((try rng.choice(open)).shades))
      (anyone, :judge(one.shade, other.shade, can_tell, note))
    }
    22..=24 | 36 | 37 =>
      (kim, :adopt((try rng.choice(if is_careless { model.proposals } else { open })).id))
    25 => (dee, :withdraw((try rng.choice(model.proposals)).id))
    26 => (kim, :decline((try rng.choice(model.proposals)).id))
    27 => (anyone, :set_vision(try rng.choice([Vision.typical, Vision.deutan]), rng.chance(0.7)))
    28 => {
      (one, other) = try rng.choice(model.pairs((try rng.choice(open)).shades))
      (
        anyone,
        :judge(try nudged(edit rng, one.shade), try nudged(edit rng, other.shade), false, note),
      )
    }
    38 | 39 => {
      // Some of these are as the palette has them, and the rest may be new or may clash.
      kept = rng.sample(model.colors, rng.between(0, min(model.colors.size, 2)))
      others = rng.sample(names, rng.between(0, 2))
      entries = kept.map(it => (it.name.upper_ascii(), it.shade))
        + others.filter_map(it => (it, try rng.choice(some_shades)))
      (either, :import_colors(rng.sample(entries, entries.size)))
    }
    else => none
  }
}

// Moves one of a shade's channels to about the edge of what counts as nearby.
fn nudged(edit rng: Rng, shade: Shade) -> Shade? {
  Shade.of(shade + try rng.choice([-17, -16, 0, 1, 16, 17]) * try rng.choice([1, 0x100, 0x10000]))
}

fn next_step(edit rng: Rng, model: Model) -> (Person, Step) {
  loop {
    if try_step(edit rng, model) is some(found) { return found }
  }
}

test "the server takes and refuses the same steps as the model, and every query agrees with it" (
  seed: u32,
) with scenarios {
  set_time_limit(5m)
  play(() => {
    team = players.sign_everyone_in()
    var rng = random.new(seed), model = Model {}
    for number in 1..=walk_length {
      (who, step) = next_step(edit rng, model)
      team.step(edit model, who, step)
      wait(1s)  // so that judgments have an order
      if number % 3 == 0 {
        readback.check_every_query(team, model, Person.all[number % 4])
      }
    }
  })
}

// Random steps could easily miss what matters most, and the test above would still pass.
test "most walks adopt a shade beside a neighbor, have one refused, meet a warning and import" {
  var adopting = 0, refusing = 0, warning = 0, several = 0, importing = 0
  for seed in 0..100 {
    var rng = random.new(seed), model = Model {}, was_refused = false, was_warned = false
    var has_imported = false
    for number in 0..walk_length {
      (who, step) = next_step(edit rng, model)
      if model.allows(who, step) {
        known = model.colors.size
        model.apply(who, step, "{number}")
        if step is :import_colors(_) and model.colors.size > known { has_imported = true }
      } else if step is :adopt(id) and who.may_keep and model.proposal(id).closing is none {
        was_refused = true
      }

      if model.open_proposals().any(it => not model.warnings(it.id).is_empty()) {
        was_warned = true
      }
    }

    if model.proposals.any(it => it.closing?.cleared_by.is_empty() == false) { adopting += 1 }
    if model.proposals.any(
      it => it.shades.size > 1 and it.closing?.cleared_by.is_empty() == false
    ) {
      several += 1
    }

    if was_refused { refusing += 1 }
    if was_warned { warning += 1 }
    if has_imported { importing += 1 }
  }

  expect adopting > 50 and refusing > 50 and warning > 50 and several > 25
  expect importing > 50
}
