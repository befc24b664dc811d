# Colors That Stay Distinct

A team's register of chart colors. Designers enter named colors and the charts that use them. Reviewers look at drawn pairs and say whether they can tell them apart. A proposed shade lists the pairs that need fresh judgment and the charts at stake, and a keeper adopts it once they're all cleared. Designers also get a simulation of color blindness and suggested shades, though only people can clear a pair.

    ADMIN_EMAIL=you@example.com ADMIN_PASSWORD=… stet run --watch

Open http://127.0.0.1:8081 and sign in as that admin. Under People, in your menu, invite your team or let in those who have joined. Mail is printed until you set up a relay. That command and the tests need Node 22.15 or later, and one script needs Python 3.9.

NOTES.md has the rules, the roles and the open questions. To read the code, start with src/register.stet for the data, src/clearing.stet for when a pair is cleared, and src/state.stet and src/rules.stet for what every change has to follow. The screens are in site/src/.

## What's proved
`stet prove --thorough` proves these, taking Stet's store and its sign-in on trust.

- A pair counts as cleared exactly when its shades differ, someone can tell them apart and nobody says that they can't.
- A color's neighbors are exactly the other colors that share a chart with it.
- No mutation changes a color's shade, unless a keeper adopts an open proposal for that shade and it's cleared against every neighbor at that moment. So an adoption never puts it beside a shade that anyone has on record as too alike.
- No mutation gives, changes or removes a judgment for anyone but its caller, who has to have been let in.
- Only designers and those above them change colors and charts, or propose shades.
- A proposal is never edited or removed, and closes once. Only its author withdraws it, and only a keeper or an admin adopts or declines it.
- Charts and open proposals name only colors that exist.
- No entry in the history is ever edited or removed.
- Only you can set your color vision. The one function that can read it returns it only if you share it, or if it's told that you're the one asking.

## What's only tested
`stet test --thorough --scripts` tests the rest, including races, lost replies, stale screens and crashes.

- That what should be allowed succeeds, and saves what was asked for, as when a cleared shade is adopted.
- What the screens show: totals, lists, drawings, the charts at stake, the review queue and the export.
- That the history gets its entries.
- That no reply shows the register to a stranger, an email address to a reviewer, or an unshared color vision to anyone else.
- The simulation and the suggestions, which are estimates. No test can vouch for a reviewer's monitor.

## Parts
The page uses Stet's look, data_table, code_view, icons, and the widgets dialog, toasts, tabs, menus, shortcuts and combobox. It leaves out sortable, since a chart's order doesn't affect its pairs, diff_view, since a change is just two swatches, and tooltips, since every standing is spelled out. The short lists of pairs and proposals are links, and the history is a feed, so those aren't data tables.

## Putting it online
Stet's pages are experimental.

For a hosting service, run `stet release --verify --target x86_64-linux-gnu` and then `stet deploy docker`, which adds a Dockerfile and out/backup. Ship everything in out/, and give it these settings. `stet doc DEPLOY BACKUPS` has the rest.
- HOST=0.0.0.0 serves other machines, and PORT is 8080 by default. HOSTS lists the names that people call it by, separated by commas, such as notes.example.com or a router's nas.lan or nas.fritz.box. The server refuses any other, apart from an address or a local name such as localhost.
- STET_BEHIND_PROXY=https says that a proxy in front of it handles TLS. With no proxy, as on a local network, set it to `none`. Passwords and cookies then travel unencrypted.
- DATA is the folder that it saves in, which has to be on a disk that lasts. After the first start, set DATA_THERE=1, so that it won't start empty if that disk is missing. Back it up with `out/backup --from FOLDER --to NEW_FOLDER`, and never with cp.
- ADMIN_EMAIL and ADMIN_PASSWORD add an admin. Use an address that's yours, since its mail can reset the password. If no admin can sign in, a new address adds another. Admins can demote or disable each other.
- SMTP is the mail relay's HOST:PORT, and SMTP_LOGIN is user:password@HOST if it needs a login. MAIL_FROM is the sender's address, and SITE_URL is where a mail's links lead.
