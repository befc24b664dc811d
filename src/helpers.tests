// What the scenes share: a small team, and short ways to make its calls.
import calls { Seen }
import server/scenarios { TestClient }
import ../share/shades { Shade, hex }
import ./judging { PairRecord }
import ./people { invited }
import ./register { Verdict }

pub const blue = 0x1F77B4
pub const orange = 0xFF7F0E
pub const green = 0x2CA02C

pub fn reviewer(name: Str) -> TestClient { invited(name, :reviewer).0 }
pub fn designer(name: Str) -> TestClient { invited(name, :designer).0 }
pub fn keeper(name: Str) -> TestClient { invited(name, :keeper).0 }

pub fn record_of(person: TestClient, a: Shade, b: Shade) -> PairRecord {
  person.send(Server.judging.record(hex(a), hex(b)))
}

pub fn say(person: TestClient, a: Shade, b: Shade, verdict: Verdict, note: Str = "") {
  person.send(Server.judging.judge(Seen.of(record_of(person, a, b).ballot), verdict, note))
}
