// What the scenes share: some shades, and short ways to make calls. teams.tests has registers to
// start from, and screens.tests reads shades back from the page.
import calls { Edit, Seen }
import server/scenarios { Reply, TestClient, wait }
import ../share/shades { Shade, hex }
import ../share/vision { Vision }
import ./account { UserName }
import ./charts { Details }
import ./history
import ./judging { PairRecord }
import ./palette { Label }
import ./people { invited }
import ./proposals { ProposalPage }
import ./proposing { NewShade }
import ./register { ColorIds, Name, Verdict }
import ./review
import ./surroundings { Surroundings }
import ./visions { VisionChoice }

pub const blue = 0x1F77B4
pub const navy = 0x0B3C6F
pub const orange = 0xFF7F0E
pub const green = 0x2CA02C
pub const red = 0xD62728
pub const gray = 0x7F7F7F
pub const brown = 0x8C564B
pub const purple = 0x9467BD
pub const rust = 0xD55E00
pub const teal = 0x009E73

// How many milliseconds a call waits, in a race.
pub type Delay = Int where 0 <= it <= 2

pub fn is_refused(reply: Reply, reason: Str) -> Bool {
  reply.status() == 400 and reply.contains(reason)
}

// ## People

pub fn reviewer(name: Str) -> TestClient { invited(name, :reviewer).0 }
pub fn designer(name: Str) -> TestClient { invited(name, :designer).0 }
pub fn keeper(name: Str) -> TestClient { invited(name, :keeper).0 }

pub fn rename_self(person: TestClient, name: UserName) {
  _ = person.send(Server.account.rename(Edit.of(person.send(Server.account.me()).name, name)))
}

pub fn choose_vision(person: TestClient, kind: Vision?, is_shared: Bool) {
  was = person.send(Server.visions.mine())
  person.send(Server.visions.choose(was.revision, VisionChoice { kind, is_shared }))
}

// ## Judging

pub fn record_of(person: TestClient, a: Shade, b: Shade) -> PairRecord {
  person.send(Server.judging.record(hex(a), hex(b)))
}

pub fn say(person: TestClient, a: Shade, b: Shade, verdict: Verdict, note: Str = "") {
  _ = person.send(Server.judging.judge(Seen.of(record_of(person, a, b).ballot), verdict, note))
}

pub fn queue_of(person: TestClient) -> List<(Shade, Shade)> {
  person.send(Server.review.queue()).map(it => (it.first, it.second))
}

pub fn clear(person: TestClient, listed: [(Shade, Shade)]) {
  for (a, b) in listed {
    say(person, a, b, :distinct)
    wait(50ms)  // to stay within the limit on saves
  }
}

pub fn take_back(person: TestClient, a: Shade, b: Shade) {
  person.send(Server.judging.take_back(Seen.of(record_of(person, a, b).ballot)))
}

// ## Colors and charts

pub fn add_color(person: TestClient, name: Str, shade: Shade) -> Text {
  person.send(Server.palette.add(shade, name, ""))
}

pub fn rename_color(person: TestClient, id: Str, name: Name) {
  was = person.send(Server.palette.one(id)).label
  _ = person.send(Server.palette.relabel(id, Edit.of(was, Label { ..was, name })))
}

pub fn remove_color(person: TestClient, id: Str) {
  person.send(Server.palette.remove(Seen.of(person.send(Server.palette.one(id)).swatch)))
}

pub fn shade_of(person: TestClient, color_id: Str) -> Shade {
  person.send(Server.palette.one(color_id)).swatch.shade
}

pub fn palette_of(person: TestClient) -> List<Text> {
  person.send(Server.palette.swatches()).map(it => "{it.name} {hex(it.shade)}")
}

pub fn add_chart(person: TestClient, name: Str, color_ids: ColorIds) -> Text {
  person.send(Server.charts.add(Details { name, dashboard: "Finance", color_ids }))
}

// ## Proposals

pub fn new_shades(listed: [(Text, Shade)]) -> List<NewShade> {
  listed.map(((color_id, shade)) => NewShade { color_id, shade })
}

pub fn preview(person: TestClient, listed: [(Text, Shade)]) -> Surroundings {
  person.send(Server.proposing.preview(new_shades(listed)))
}

pub fn propose(person: TestClient, color_id: Str, shade: Shade) -> Text {
  propose_all(person, [(color_id, shade)])
}

pub fn propose_all(person: TestClient, listed: [(Text, Shade)], reason: Str = "") -> Text {
  person.send(Server.proposing.propose(new_shades(listed), reason))
}

pub fn page_of(person: TestClient, id: Str) -> ProposalPage {
  person.send(Server.proposals.one(id))
}

// The pairs and charts of a proposal that's open.
pub fn stakes_of(person: TestClient, id: Str) -> Surroundings {
  page_of(person, id).surroundings else never
}

pub fn adopt(person: TestClient, id: Str) { adopt_from(person, page_of(person, id)) }

// Adopts it from a page that may be out of date.
pub fn adopt_from(person: TestClient, page: ProposalPage) {
  person.send(Server.proposing.adopt(Seen.of(page.card.plan), page.grounds, page.objections))
}

// ## The history

// The latest 50, oldest first.
pub fn deeds(person: TestClient) -> List<Text> {
  person.send(Server.history.list(none)).entries.reversed().map(it => "{it.actor} {it.deed}")
}
