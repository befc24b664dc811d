// Takes the model's steps on the real server.
import calls { Edit, Seen }
import json
import server/scenarios { Reply, TestClient }
import ../share/shades { Shade, hex }
import ./charts { Details }
import ./helpers { new_shades }
import ./grounds { Ground }
import ./history { Entry }
import ./importing
import ./judging { Ballot }
import ./model { Model, Person, Step }
import ./pairs { Swatch }
import ./palette { Label }
import ./people { invited }
import ./proposals { Plan, ShadeChange }
import ./proposing
import ./register { JudgmentKey, Verdict }
import ./visions { VisionChoice }

pub data Players { clients: List<TestClient>, ids: List<Text> }

pub fn sign_everyone_in() -> Players {
  team = [invited("ray"), invited("sam"), invited("dee", :designer), invited("kim", :keeper)]
  Players { clients: team.map(it => it.0), ids: team.map(it => it.1) }
}

pub fn Players.of(self, who: Person) -> TestClient { @clients[Int(who)] }

// Takes a step on the server, and in the model too if that allows it. They have to agree on that.
pub fn Players.step(self, edit model: Model, who: Person, step: Step) {
  reply = @post(who, step, seen: model)
  expect is_accepted(reply) == model.allows(who, step)
  if is_accepted(reply) { expect @follow(edit model, who, step, reply) }
}

// Takes a step in the model that the server has taken, and returns whether the reply agrees.
pub fn Players.follow(self, edit model: Model, who: Person, step: Step, reply: Reply) -> Bool {
  known = model.colors.size
  model.apply(who, step, id_in(reply))
  :import_colors(entries) = step else return true

  // An import's reply has no ids, so its colors are found by their names.
  saved = @of(who).send(Server.palette.swatches())
  for edit color in model.colors[known..] {
    color.id = saved.first_where(it => it.name == color.name)?.id else return false
  }

  added = model.colors.size - known
  reply.body == json.fill(`{"added": ?, "already_there": ?}`, added, entries.size - added)
}

// A 500 is never a proper refusal. It would mean that only `State.rules` had stopped the call.
pub fn is_accepted(reply: Reply) -> Bool {
  expect reply.status() == 200 or 400 <= reply.status() < 500
  reply.status() == 200
}

fn id_in(reply: Reply) -> Text { reply.body.replace("\"", "") }

// Sends what the page would, from a screen that shows `seen`.
pub fn Players.post(self, who: Person, step: Step, seen: Model) -> Reply {
  client = @of(who)
  match step {
    :add_color(name, shade) => client.post_call(Server.palette.add(shade, name, ""))
    :import_colors(entries) => {
      members = entries.map(((name, shade)) => "\"{name}\": \"{hex(shade)}\"")
      client.post_call(Server.importing.paste("\{{members.join(", ")}}"))
    }
    :rename(id, name) => {
      was = Label { name: seen.color(id).name, usage: "" }
      client.post_call(Server.palette.relabel(id, Edit.of(was, Label { ..was, name })))
    }
    :remove_color(id) => client.post_call(Server.palette.remove(Seen.of(swatch(seen.color(id)))))
    :add_chart(name, ids) => client.post_call(Server.charts.add(details(name, ids)))
    :edit_chart(id, ids) => {
      was = seen.chart(id)
      change = Edit.of(details(was.name, was.color_ids), details(was.name, ids))
      client.post_call(Server.charts.update(id, change))
    }
    :remove_chart(id) => {
      was = seen.chart(id)
      client.post_call(Server.charts.remove(id, Seen.of(details(was.name, was.color_ids))))
    }
    :judge(a, b, can_tell, note) => client.post_call(
      Server.judging.judge(Seen.of(ballot(seen, who, a, b)), verdict(can_tell), note)
    )
    :take_back(a, b) => client.post_call(Server.judging.take_back(Seen.of(ballot(seen, who, a, b))))
    :undo(a, b) => client.post_call(Server.judging.undo(Seen.of(ballot(seen, who, a, b))))
    :propose(shades) => client.post_call(Server.proposing.propose(new_shades(shades), ""))
    :withdraw(id) => client.post_call(Server.proposing.withdraw(id))
    :decline(id) => client.post_call(Server.proposing.decline(id, ""))
    :adopt(id) => client.post_call(
      Server.proposing.adopt(Seen.of(plan(seen, id)), @grounds(seen, id), @objections(seen, id))
    )
    :set_vision(kind, is_shared) => {
      revision = seen.vision_choices.count(it => it == who)
      client.post_call(Server.visions.choose(revision, VisionChoice { kind, is_shared }))
    }
  }
}

// ## The model's values, as the page has them

pub fn swatch(color: model.Color) -> Swatch {
  Swatch { id: color.id, name: color.name, shade: color.shade }
}

pub fn details(name: Str, color_ids: List<Text>) -> Details {
  Details { name, dashboard: "Finance", color_ids }
}

pub fn verdict(can_tell: Bool) -> Verdict {
  if can_tell { :distinct } else { :alike }
}

pub fn ballot(seen: Model, who: Person, first: Shade, second: Shade) -> Ballot {
  revision = seen.history.count(((deed, shades)) => {
    deed.starts_with(who.name) and (shades == [first, second] or shades == [second, first])
  })

  said = seen.said_by(who, first, second) else return Ballot { first, second, revision }
  Ballot { first, second, verdict: verdict(said.can_tell), note: said.note, revision }
}

pub fn plan(seen: Model, id: Str) -> Plan {
  proposal = seen.proposal(id)
  colors = proposal.closing?.colors else proposal.shades.map(it => seen.color(it.0))
  changes = List.filled_by(colors.size, i => ShadeChange {
    color: swatch(colors[i]),
    shade: proposal.shades[i].1,
  })

  Plan { id, changes }
}

pub fn Players.grounds(self, seen: Model, id: Str) -> List<Ground> {
  shades = seen.proposal(id).shades
  shades.flat_map(
    ((color_id, shade)) => seen.recolored(shades).neighbors(color_id).map(other => Ground {
      color_id,
      neighbor: other.shade,
      reviewer_ids: seen.said_of(shade, other.shade).map(it => @ids[Int(it.who)]).sorted(),
    })
  )
}

pub fn Players.objections(self, seen: Model, id: Str) -> List<JudgmentKey> {
  seen.warnings(id).map(((it, _)) => (min(it.a, it.b), max(it.a, it.b), @ids[Int(it.who)]))
}

pub fn vision_choice(seen: Model, who: Person) -> VisionChoice {
  (kind, is_shared) = seen.visions.get(who) else return VisionChoice { is_shared: false }
  VisionChoice { kind, is_shared }
}

// An entry of the history, as the model has it.
pub fn as_logged(entry: Entry) -> (Text, List<Shade>) {
  Entry { actor, deed, shades, recolorings, .. } = entry
  names = if recolorings.is_empty() { "" } else { ": {recolorings.map(it => it.name).join(", ")}" }
  ("{actor} {deed}{names}", shades + recolorings.flat_map(it => [it.before, it.after]))
}
