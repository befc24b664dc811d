// Names that read the same, though they're spelled with other punctuation.
import calls { Edit }
import json
import server/scenarios { Reply, TestClient }
import ./helpers { add_color, designer, keeper, reviewer }
import ./importing { palette_of }
import ./main { play }
import ./palette { Label }
import ./people
import ./register { Name }
import ./account

with scenarios

fn rename_color(person: TestClient, id: Str, name: Name) {
  was = person.send(Server.palette.one(id)).label
  _ = person.send(Server.palette.relabel(id, Edit.of(was, Label { ..was, name })))
}

test "a color's name is taken, however its punctuation is typed" {
  play(() => {
    dee = designer("dee")
    spare = add_color(dee, "Spare", 0)
    names: List<(Name, Name)> = [
      ("Men's wear", "Men’s wear"), ("2024-25", "2024–25"), ("Misc...", "Misc…"),
      ("売上(税込)", "売上（税込）"), ("Margin %", "Margin%"),
    ]
    for (first, second) in names {
      _ = add_color(dee, first, 0x111111)
      taken = "There's already a color called {first}."
      expect add_color(dee, second, 0) fails e and e.message == taken
      expect rename_color(dee, spare, second) fails e and e.message == taken
    }

    imported = dee.send(Server.importing.paste(`{"Men’s wear": "#111111"}`))
    expect (imported.added, imported.already_there) == (0, 1)
    expect dee.send(Server.importing.paste(`{"Women's": "#111111", "Women’s": "#222222"}`)) fails e
      and e.message == "Entry 2, “Women’s”: Entry 1 already has that name."
    for name in ["A", "A+", "A-", "A %"] { _ = add_color(dee, name, 0) }
  })
}

test "so is a color's former name, and a teammate's" {
  play(() => {
    (dee, kim) = (designer("dee"), keeper("kim"))
    rename_color(dee, add_color(dee, "Self-serve", 0), "Old")
    spare = add_color(dee, "Spare", 0)
    expect rename_color(dee, spare, "Self\u{2011}serve") fails e
      and e.message.starts_with("Old used to have that name.")
    rename_color(kim, spare, "Self\u{2011}serve")

    kim.send(Server.people.invite("Pat O'Brien", "pat@example.com", :reviewer))
    expect kim.send(Server.people.invite("Pat O’Brien", "pat2@example.com", :reviewer)) fails e
      and e.message == "There's already a teammate called Pat O'Brien."
  })
}

const overridden =
  "A name can't have U+202D or U+202E, which change the order that its letters are drawn in."

test "a name that's drawn backward is refused, but one in Hebrew isn't" {
  play(() => {
    dee = designer("dee")
    expect dee.send(Server.account.rename(Edit.of("dee", "\u{202E}yar"))) fails e
      and e.message == overridden
    expect add_color(dee, "\u{202E}yar", 0) fails e and e.message == overridden
    _ = add_color(dee, "הכנסות", 0)
  })
}
