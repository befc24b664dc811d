# Colors That Stay Distinct

A team's register of chart colors. Designers enter named colors, by hand or by importing the JSON that Export gives, and the charts that use them. Reviewers look at drawn pairs and say whether they can tell them apart. A proposal gives new shades to up to 20 colors at once. It lists the pairs that need fresh judgment and the charts at stake, and a keeper adopts it whole once they're all cleared, each by someone other than its proposer. Designers also get a simulation of color blindness and suggested shades, though only people can clear a pair.

    ADMIN_EMAIL=you@example.com ADMIN_PASSWORD=… stet run --watch

Open http://127.0.0.1:8081 and sign in as that admin. Under People, in your menu, invite your team or let in those who have joined. Mail is printed until you set up a relay. That command and the tests need Node 22.15 or later. Some tests also need Chromium, and five scripts need Python 3.9.

A proposal's pairs are every two colors that share a chart, where at least one is in the proposal, in the shades that they'd have after adoption. It also warns of each objection to a nearby pair. A pair is nearby if its two shades are each within 16 of those of one of the proposal's pairs, in each of red, green and blue (0 to 255). An objection that's further away gets no warning.

NOTES.md has the rules and the roles. To read the code, start with src/register.stet for the data, src/clearing.stet for when a pair is cleared, and src/state.stet and src/rules.stet for what every change has to follow. The screens are in site/src/.

## What's proved
`stet prove --thorough` proves these, taking Stet's store and its sign-in on trust. The proofs are about the server, and stop at its replies. They say nothing of what the page draws, or of a call that panics. They go by accounts, so they can't tell if one person has two. They don't cover rows that an earlier release saved, though a start checks those for misfiled judgments and missing colors.

A mutation is a request that saves something. The rules in src/state.stet are proved of every one, including any that's added later. What's said below of answers, Undo, imports, choosing a color vision and the keeper's page is proved only of those that do these jobs today.

Two things that several proofs rely on are only tested: what counts as a screen that's up to date, and which names count as the same. The look-alikes that get through are under "What isn't caught".

**Pairs**
- Two different shades are too alike if anyone says that they can't tell them apart, unjudged if nobody has judged them, and otherwise cleared. A shade is never cleared against itself.
- No objection is overlooked, whichever shade is named first.
- No mutation gives, changes or removes a judgment for anyone but its caller, who has to have been let in.
- An answer is saved, or taken back, for just the pair that the page sends. Within the limit on saves, a teammate's well-formed answer is refused only if their screen is out of date, or if it judges a shade against itself. That the page sends the pair that it drew is only tested.
- The queue's Undo takes back an answer only if none of that person's other judgments was saved later. What the page does with an answer that's still on its way, or that failed, is only tested.

**Proposals**
- A color's neighbors are exactly the other colors that share a chart with it, and a proposal's pairs are exactly those described above. That none is counted twice is only tested.
- No mutation changes a color's shade, unless a keeper adopts an open proposal for that shade and all of that proposal's pairs are cleared, both before that change and after it. So an adoption never puts a color beside a shade that anyone has on record as too alike.
- No proposal is adopted unless, for each of its pairs, an account other than its proposer's has said that it can tell them apart, both before that change and after it.
- No proposal is recorded as adopted unless it's cleared, all of its colors take their shades in that same change, and at least one didn't have its shade already. Adopting touches no other color. That a crash saves all of a change or none is up to Stet's store, and is tested.
- An adoption's record has exactly the colors as they were, the pairs that it had, and the people who had cleared each.
- The server reports a proposal as ready exactly when it has something left to change, and every pair is cleared by someone other than its proposer. A keeper whose screen is up to date can then adopt it, and gets just the changes that they were shown.
- To adopt, the keeper's page sends back the judgments and objections that it was given. The adoption is refused if one of those judgments has since been taken back, or if the page lacks an objection to a nearby pair whose objector hasn't judged the exact pair. That the page showed them, and the warning that no colorblind person has judged a pair, are only tested.
- A proposal is never edited or removed, and closes once. Only its author withdraws it, and only a keeper or an admin adopts or declines it.
- Only designers and those above them change colors and charts, or propose shades.
- Charts and open proposals name only colors that exist.
- Nobody below a keeper gives a color a name that another in the palette has, or has given up since the register began to keep former names.

**Imports**
- After an import that's accepted, each entry's shade is in the palette, under its name or one that counts as the same.
- An import adds only colors that it lists, spelled as they're listed, and standing for nothing yet. It changes no color that was there, and no chart, proposal or judgment.
- An import that lists only names in the palette, spelled as they are there, changes nothing, not even the history. That an export is such a list is only tested, and "Limits" has a case where it isn't.

Reading the JSON and its shades is only tested. So is that a good import is accepted, and that a refused one saves nothing.

**The history**
- No entry is ever edited or removed, and a new one has its caller's account and the true time.
- Every save that changes a color, a chart, a proposal or a verdict adds at least one entry. The wording is only tested. So is that an import adds one for each new color, and that there are none for things that didn't happen.

**Who sees what** (src/privacy.stet)
- Someone who hasn't been let in gets the same replies and refusals from every query and mutation, whatever is in the register. Their open page can still tell when something has been saved, though not what.
- Only you can set your color vision. While it's saved as unshared, or you're on the server's list of disabled accounts, everyone else's queries get the replies that they would if you had never given it. That the list is up to date, and that no mutation kept a copy while you did share it, are only tested.
- Within the limit on saves, a choice that doesn't show your color vision is never refused, and leaves it hidden from everyone else. A choice to share it is accepted just if it has the number of choices that you've saved so far, which each one raises. So one from a screen that was drawn before your latest choice is refused. That the page sends each press, with its screen's number, is only tested.

Who sees what rests on src/access.stet being the only way to those tables, which are private to it and src/state.stet.

## What's checked as it runs
Each rule in src/state.stet is also checked at every change, and a change that breaks one isn't saved. One of them isn't proved: that only you can set your name, once you've joined.

## What's only tested
`stet test --thorough --scripts` tests the rest, including lost replies, stale screens and crashes.

- **That the other mutations succeed when they should, and that each query's reply is right.** Four people take random steps on the server and in a plain model (src/model.tests), and the register's queries are compared as they go. What counts as a screen that's up to date is tested there, in the races, and for a verdict that changes and changes back.
- **Proposing and trying:** the reasons for refusing a proposal, that unchanged colors follow the palette and stay out, the list of overlapping proposals, and that 20 colors fit on a phone (src/proposing.tests, src/proposals.tests and src/trying.tests).
- **Importing:** that a refusal or a crash saves none of it, the reasons for refusing one, the counts, and the order in the history (src/importing.tests). Imports are also raced against each other and an adoption, and test/large_import.py sends the built server 200 of the longest names at a time.
- **Races.** An adoption is raced against an objection to its own pair or a nearby one, a changed or withdrawn judgment, a chart's edit, another adoption and an overlapping one, each with about 200 timings (src/races.tests). test/large_register.py also races one against an objection on the built server, after comparing a large register with a model of its own and adopting 20 colors with over 2,000 pairs.
- **That the drawn pair is the pair that's judged,** in its swatches, lines and dots, even as the queue changes, and that it takes no answer until it has been there to see. test/true_shades.py counts a real browser's pixels, to see that each shade is exact, visible and on white. It's skipped if Chromium doesn't start.
- **Corrections in the queue:** that it shows when it's saving, says when a press meanwhile didn't count, and never undoes an earlier answer, on a connection that's slow, lossy or down (src/review.tests).
- **What the other screens show:** totals, lists, patches, times, the charts at stake and the export. These tests go by examples, so a slip in a screen is the likeliest kind to get past them.
- **Names:** that no two colors read alike, that no two teammates are given names that do, that none is invisible or has a direction override, and that adding a color leaves the others' CSS variables alone. src/names.tests draws spellings at random, and tries them wherever names are compared.
- **The limit on saves,** in scenes and on the built server (test/flood.py).
- **Rows from an earlier release:** two teammates or colors whose names now count as one, a former name, and someone who was already disabled (src/upgrades.tests). A proposal that was saved for one color is converted as it's read (src/earlier_proposals.tests), and an earlier release won't start on the data after that.
- **Speed,** with one color in 800 charts and 100 proposals for it (test/common_color.py).
- **Accounts:** who may give which role, and that no reply shows an email address to a reviewer.
- **The simulation and the suggestions,** which are estimates. No test can vouch for a reviewer's monitor.

## What isn't caught
These look-alikes still pass for different names, a color's or a person's:
- Letters from different alphabets, such as a Cyrillic `С` for `C`, and letters or digits that resemble each other, such as `l`, `I` and `1`, or `rn` and `m`.
- Full-width, half-width, raised or styled letters and digits, and ligatures, such as `Ｑ１` for `Q1`.
- Letters and symbols that only resemble punctuation, such as `ー` or `─` for a dash, `∕` for `/` and `×` for `x`, and other scripts' own marks, such as the Arabic comma.
- Spaces beside a symbol that isn't one of the signs `+ - < > = % # $ *`, as in `Price €` and `Price€`.
- Words that are put in another order by right-to-left letters, or by a direction mark other than U+202D and U+202E.
- Look-alikes that an earlier release saved, and its names with those two overrides, which all keep working.

Nor are these caught:
- A designer who takes a color out of its charts, removes it, and gives its name to another shade, with no proposal. That's how a mistyped color is put right, and the history shows it.
- A keeper who invites another address of their own, and uses it as the second person. Keepers are trusted with invitations.
- A keeper who removes a chart, adopts a shade that was objected to in it, and adds the chart again, though the history shows that.
- A shade that's more than 16 away from one that was objected to, in red, green or blue, which gets no warning.
- A teammate who takes a name that another has just given up, after which their own earlier entries in the history have that name, and nothing records either rename.
- A late edit of a chart or a color's label, if that has changed and changed back meanwhile.

## Limits
An adoption sends back the judgments that the keeper saw, and a request may have 2 MB. That's enough for 20 colors with 2,000 pairs, each judged by 20 people.

These limits also remain:
- An import can't bring the palette up to date with a theme, since one changed shade refuses all of it, and that takes a proposal.
- An import takes up to 200 colors, so a larger palette's export has to go in pieces.
- A theme that still has a color's old name is refused for a designer, and for a keeper adds a second color under that name, with no warning.
- If a name has U+2028 or U+0085 in it, selecting and copying Export's JSON loses that character, so importing it adds a color, which the Copy button avoids.
- A minus that stands alone is left out of a CSS variable and doesn't tell names apart, so `Rh -` and `Rh (-)` count as `Rh`, as well as `Rh-`.
- Nothing sets aside the judgments of someone who was let in by mistake, even once they're disabled.
- An invitation still works after the admin who sent it has been disabled, and People doesn't say who sent it.
- A Hebrew or Arabic name breaks up the shade that's written after it, in the history and in an adoption's record, though what's saved is right.
- A long name with no spaces makes a pair's screen scroll sideways on a phone.
- On a short phone, the queue's notice that a press didn't count can cover part of the swatches.

## Parts
The page uses Stet's look, data_table, code_view, icons, and the widgets dialog, toasts, tabs, menus, shortcuts and combobox. It leaves out sortable, since a chart's order doesn't affect its pairs, diff_view, since a change is just two swatches, and tooltips, since every standing is spelled out. Trying shades adds colors with a plain combobox and not MultiSelect, since each gets a row of its own. The short lists of pairs and proposals are links, and the history is a feed, so those aren't data tables.

## Putting it online
Stet's pages are experimental.

For a hosting service, run `stet release --verify --target x86_64-linux-gnu` and then `stet deploy docker`, which adds a Dockerfile and out/backup. Ship everything in out/, and give it these settings. `stet doc DEPLOY BACKUPS` has the rest.
- HOST=0.0.0.0 serves other machines, and PORT is 8080 by default. HOSTS lists the names that people call it by, separated by commas, such as notes.example.com or a router's nas.lan or nas.fritz.box. The server refuses any other, apart from an address or a local name such as localhost.
- STET_BEHIND_PROXY=https says that a proxy in front of it handles TLS. With no proxy, as on a local network, set it to `none`. Passwords and cookies then travel unencrypted.
- DATA is the folder that it saves in, which has to be on a disk that lasts. After the first start, set DATA_THERE=1, so that it won't start empty if that disk is missing. Back it up with `out/backup --from FOLDER --to NEW_FOLDER`, and never with cp.
- ADMIN_EMAIL and ADMIN_PASSWORD add an admin. Use an address that's yours, since its mail can reset the password. If no admin can sign in, a new address adds another. Admins can demote or disable each other.
- SAVES_PER_SECOND limits how often each account may save, and is 20 by default. An account may save two seconds' worth at once. Raise it for a script that imports a large register.
- SMTP is the mail relay's HOST:PORT, and SMTP_LOGIN is user:password@HOST if it needs a login. MAIL_FROM is the sender's address, and SITE_URL is where a mail's links lead.
