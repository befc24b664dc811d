// Names that read the same, though they're spelled with other punctuation.
import calls { Edit }
import json
import random { Rng }
import server/scenarios { Reply, TestClient, anonymous, checkpoint, wait }
import ./account
import ./helpers { add_color, designer, is_refused, keeper, palette_of, rename_color }
import ./importing
import ./main { play }
import ./palette { Label }
import ./people
import ./register { Name }

with scenarios

test "a color's name is taken, however its punctuation is typed" {
  play(() => {
    dee = designer("dee")
    spare = add_color(dee, "Spare", 0)
    names: List<(Name, Name)> = [
      ("Men's wear", "Men’s wear"), ("2024-25", "2024–25"), ("Misc...", "Misc…"),
      ("売上(税込)", "売上（税込）"), ("Margin %", "Margin%"),
    ]
    for (first, second) in names {
      _ = add_color(dee, first, 0x111111)
      taken = "There's already a color called {first}."
      expect add_color(dee, second, 0) fails e and e.message == taken
      expect rename_color(dee, spare, second) fails e and e.message == taken
    }

    imported = dee.send(Server.importing.paste(`{"Men’s wear": "#111111"}`))
    expect (imported.added, imported.already_there) == (0, 1)
    expect dee.send(Server.importing.paste(`{"Women's": "#111111", "Women’s": "#222222"}`)) fails e
      and e.message == "Entry 2, “Women’s”: Entry 1 already has that name."
    for name in ["A", "A+", "A-", "A %"] { _ = add_color(dee, name, 0) }
  })
}

test "so is a color's former name, and a teammate's" {
  play(() => {
    (dee, kim) = (designer("dee"), keeper("kim"))
    rename_color(dee, add_color(dee, "Self-serve", 0), "Old")
    spare = add_color(dee, "Spare", 0)
    expect rename_color(dee, spare, "Self\u{2011}serve") fails e
      and e.message.starts_with("Old used to have that name.")
    rename_color(kim, spare, "Self\u{2011}serve")

    kim.send(Server.people.invite("Pat O'Brien", "pat@example.com", :reviewer))
    expect kim.send(Server.people.invite("Pat O’Brien", "pat2@example.com", :reviewer)) fails e
      and e.message == "There's already a teammate called Pat O'Brien."
  })
}

const overridden =
  "A name can't have U+202D or U+202E, which change the order that its letters are drawn in."

test "a name that's drawn backward is refused, but one in Hebrew isn't" {
  play(() => {
    dee = designer("dee")
    expect dee.send(Server.account.rename(Edit.of("dee", "\u{202E}yar"))) fails e
      and e.message == overridden
    expect add_color(dee, "\u{202E}yar", 0) fails e and e.message == overridden
    _ = add_color(dee, "הכנסות", 0)
  })
}

// ## Every spelling, wherever a name is entered

// Each row is a mark's plain form, and then others. Every name in `templates` has room for one.
const marks: List<List<Text>> = [
  ["'", "‘", "’", "‚", "‛", "‹", "ʼ", "\u{2032}", "＇"],
  ["\"", "“", "”", "„", "«", "»", "\u{2033}", "\u{FF02}"],
  ["-", "‐", "\u{2011}", "‒", "–", "—", "―", "−", "⁃", "\u{58A}", "﹣", "－"],
  ["...", "…", "⋯"],
  ["(", "（", "﹙"],
  ["]", "］", "】"],
  [",", "，", "、"],
  [".", "．", "。"],
  ["!", "！"],
  ["/", "\u{ff0f}"],
  ["+", "＋", "﹢"],
  ["%", "％"],
  ["<", "＜"],
  [">", "＞"],
  ["=", "＝"],
  ["#", "＃"],
  ["$", "＄"],
  ["*", "＊"],
]

const signs: List<Text> = ["+", "-", "<", ">", "=", "%", "#", "$", "*"]
const templates: List<Text> = ["?5", "Net?", "Net?cost", "Net?5%", "売上?税込", "Self-serve?"]

// The template with one of the mark's spellings. A sign may also get a space on either side.
fn spelled(edit rng: Rng, template: Str, mark: [Text]) -> Name {
  var spelling = rng.choice(mark) else never
  if signs.has(mark[0]) {
    gaps: List<Text> = ["", "", " ", "\u{3000}"]
    spelling = "{rng.choice(gaps) else never}{spelling}{rng.choice(gaps) else never}"
  }

  template.replace("?", spelling)
}

fn importing_of(person: TestClient, names: [Text]) -> Reply {
  entries = names.map(name => "{json.encode(name)}: \"black\"")
  person.post_call(Server.importing.paste("\{{entries.join(", ")}}"))
}

test "two spellings of a name are one name, wherever names are compared" (seed: u32) {
  set_time_limit(2m)
  play(() => {
    (dee, kim) = (designer("dee"), keeper("kim"))
    (newcomer, spare) = (account.joined("new"), add_color(dee, "Spare", 0))
    var rng = random.new(seed)
    for number in 0..4 {
      mark = if rng.chance(0.3) { marks[2] } else { rng.choice(marks) else never }
      template = (rng.choice(templates) else never)
        .replace("5", "5{number}")
        .replace("Net", "Net{number}")
        .replace("売上", "売上{number}")
        .replace("Self", "Self{number}")
      (first, second) = (spelled(edit rng, template, mark), spelled(edit rng, template, mark))
      expect is_refused(importing_of(dee, [first, second]), "Entry 1 already has that name.")

      id = add_color(dee, first, 0)
      expect importing_of(dee, [second]).body == `{"added":0,"already_there":1}`
      for reason in ["already a color", "used to have that name"] {
        expect add_color(dee, second, 0) fails e and e.message.contains(reason)
        expect rename_color(dee, spare, second) fails e and e.message.contains(reason)
        rename_color(dee, id, "Old {number}")
      }

      expect is_refused(importing_of(dee, [second]), "used to have that name")

      kim.send(Server.people.invite(first, "guest{number}@example.com", :reviewer))
      was = newcomer.send(Server.account.me()).name
      _ = newcomer.send(Server.account.rename(Edit.of(was, second)))
      replies = [
        kim.post_call(Server.people.invite(second, "other@example.com", :reviewer)),
        dee.post_call(Server.account.rename(Edit.of("dee", second))),
        kim.post_call(Server.people.let_in(people.id_of(kim, "new"))),
      ]
      expect replies.map(reply => is_refused(reply, "already a teammate")) == [true, true, true]
      wait(1s)
    }
  })
}

test "names that differ in a sign are still different" {
  play(() => {
    dee = designer("dee")
    names: List<Text> = ["A", "5", "<-5", "Growth 5%", "Growth -5%", "A rated", "A- rated"]
      + signs.flat_map(sign => ["A{sign}", "{sign}5"])
    expect importing_of(dee, names).status() == 200 and palette_of(dee).size == names.size
  })
}

test "no color or person is given a name with an override in it, wherever that's entered" {
  play(() => {
    (dee, kim, since) = (designer("dee"), keeper("kim"), checkpoint())
    (spare, label) = (add_color(dee, "Spare", 0), Label { name: "Spare", usage: "" })
    anonymous().send(Server.account.join("New", "new@example.com", "a-password", none))
    code = account.mailed_code("new", since)
    name: Name =
      each("?yar", "Net ?tsoc\u{202C}", "Net?").replace("?", each("\u{202D}", "\u{202E}"))
    replies = [
      dee.post_call(Server.palette.add(0, name, "")),
      kim.post_call(Server.palette.relabel(spare, Edit.of(label, Label { ..label, name }))),
      importing_of(dee, [name]),
      dee.post_call(Server.account.rename(Edit.of("dee", name))),
      dee.post_call(Server.account.rename(Edit.of("dee", "dee\u{202E}"))),
      kim.post_call(Server.people.invite(name, "zed@example.com", :reviewer)),
      anonymous().post_call(Server.account.join(name, "new@example.com", "a-password", code)),
    ]
    expect replies.map(reply => is_refused(reply, overridden)) == replies.map(_ => true)

    // A refusal that quoted it would have its own reason drawn backward.
    expect not replies.any(reply => reply.contains("\u{202D}") or reply.contains("\u{202E}"))
  })
}
