# Colors That Stay Distinct

This web app keeps a team's chart colors easy to tell apart, including for colorblind teammates. Designers enter named colors and the charts that use them. Reviewers look at drawn pairs of shades, and say whether they can tell them apart. A pair is *cleared* when someone can, and nobody says that they can't.

To change up to 20 colors at once, a designer proposes new shades. The proposal's pairs are every two colors that share a chart, where at least one is in the proposal, in the shades that they'd have afterward. A keeper can adopt it once someone other than its proposer has cleared each pair. The app also simulates color blindness and suggests shades, but only people can clear a pair.

## Run it
You need Stet, and Node 22.15 or later. In this folder, run:

    ADMIN_EMAIL=you@example.com ADMIN_PASSWORD=a-long-password stet run

Open http://127.0.0.1:8080 and sign in with that address and password. You're the admin, who can do all that designers and keepers do. The register is saved in data/, and mail is printed in the terminal until you set up a relay.

## Adopt your first shade
1. Under **Palette**, press **Add a color**. Enter the name `Revenue` and the shade `#1F77B4`, and press **Add to the palette**. Add `Cost`, `#FF7F0E`, in the same way.
2. Under **Charts**, press **Add a chart**. Name it `Profit`, choose both colors, enter the dashboard `Finance`, and press **Save chart**.
3. Under **Palette**, open **Cost** and press **Propose a shade**. Enter `#8C564B`, and press **Propose it**. The page says "0 of 1 pair cleared. It's waiting for reviewers."
4. Your own answer wouldn't be enough, so invite a second person. In the menu under your name, choose **People**, and press **Invite someone**. Enter `Ray` and `ray@example.com`, leave the role as reviewer, and press **Invite**.
5. Open the link that the terminal prints in a private window, to be Ray. Enter the password `another-password`, press **Set password** and **Sign in with it**, and sign in as `ray@example.com`.
6. As Ray, open **Review**, which shows blue beside brown. Press **I can tell them apart**.
7. In your own window, under **Proposals**, open **#8C564B for Cost** and press **Adopt this shade**. The page says "Cleared by Ray", and the palette now has Cost as #8C564B.

The palette's **Export** gives the colors as CSS or JSON, and **Import** reads that JSON. NOTES.md has the roles and the detailed rules, and AGENTS.md shows a programmer around.

## What's proved
`stet prove --thorough` proves these things of the server, taking Stet's store and sign-in on trust. The proofs don't cover what the page draws or sends, or a call that panics. Nor do they cover rows that an earlier release saved, though a start checks those for misfiled judgments and missing colors. They go by accounts, so they can't tell if one person has two.

These hold for every request that saves something, including any that's added later. They're also checked on every save.
- Nobody gives, changes or removes another person's judgment or color vision, and only someone who has been let in judges.
- A color's shade changes only when a keeper adopts an open proposal for it. Each of its pairs has to be cleared, by someone other than its proposer, both before and after the change.
- An adoption changes at least one shade, and gives all of its colors their shades together. Its record has the true colors, pairs and reviewers.
- A proposal is never edited or removed, and closes once. Only its author withdraws it, and only a keeper or an admin adopts or declines it.
- Only designers and those above them change colors and charts, or propose shades. Charts and open proposals name only colors that exist.
- Nobody below a keeper gives a color a name that another in the palette has, or is on record as having had.
- The history is never rewritten. Every change to a color, a chart, a proposal or a verdict adds an entry, with the caller's account and the true time.

These are proved of today's requests.
- Two different shades are too alike if anyone says so, whichever is named first. They're unjudged if nobody has judged them, and otherwise cleared. A shade is never cleared against itself.
- An answer is saved or taken back for just the pair that was sent. Within the limit on saves, a teammate's answer is refused only if their screen is out of date or the shades are the same. Undo works only if they've saved no other judgment since.
- A proposal's pairs are exactly those described above, and it's reported as ready exactly when it can be adopted. A keeper whose screen is up to date can then adopt it, and gets just the changes that they were shown.
- An adoption is refused if a judgment on the keeper's page has been taken back, or if the page lacks an objection to a nearby pair by someone who hasn't judged the exact one. A pair is *nearby* if each shade is within 16 of the proposed pair's, in each of red, green and blue (0 to 255).
- After an import that's accepted, each entry's shade is in the palette, under its name or one that counts as the same. An import adds only what it lists, and changes no color that was there. If it lists only the palette's own names, spelled as they are there, it changes nothing.
- Someone who hasn't been let in gets the same replies whatever is in the register. Their open page can tell when something has been saved, though not what.
- No query shows anyone else your color vision while it's unshared, or you're on the server's list of disabled accounts. Within the limit on saves, hiding it is never refused. Sharing it is refused from a screen that was drawn before your latest choice.

The rule that only you can set your name, once you've joined, is checked on every save but isn't proved.

## What's only tested
`stet test --thorough --scripts` tests the rest. Some tests need Chromium, and five scripts need Python 3.9.

- Several proofs rely on which names count as the same, and on what counts as a screen that's up to date. Both are only tested, and so are the other checks on names.
- A plain model (src/model.tests) checks that requests succeed when they should, and that the register's queries give the right replies. That covers the history's wording, and that no pair is counted twice.
- Races, lost replies and crashes are simulated, to see that an adoption or an import is saved whole or not at all.
- All that the page does is only tested. That includes judging the pair that's drawn, showing each warning, corrections in the queue, and leaving unchanged colors out of a proposal. These tests go by examples, so a slip in a screen is the likeliest kind to get past them.
- A script counts Chromium's pixels, to see that each shade is exact and on white. It's skipped if Chromium doesn't start.
- Reading an import's JSON is only tested, and so is that an export can be imported again.
- It's only tested that the list of disabled accounts is up to date, and that nothing keeps a copy of a color vision that was once shared.
- Tests also cover who may give which role or see an email address, the limit on saves, speed on a large register, and data from earlier releases.
- The simulation and the suggestions are estimates, and no test can vouch for a reviewer's monitor.

## Limits
These look-alikes still pass for different names, whether a color's or a person's:
- Letters from different alphabets, such as a Cyrillic `С` for `C`, and letters or digits that resemble each other, such as `l`, `I` and `1`, or `rn` and `m`.
- Full-width, half-width, raised or styled letters and digits, and ligatures, such as `Ｑ１` for `Q1`.
- Letters and symbols that only resemble punctuation, such as `ー` or `─` for a dash, `∕` for `/` and `×` for `x`, and other scripts' own marks, such as the Arabic comma.
- Spaces beside a symbol that isn't one of `+ - < > = % # $ *`, as in `Price €` and `Price€`.
- Words that are reordered by right-to-left letters, or by a direction mark other than U+202D and U+202E.
- Look-alikes that an earlier release saved, and its names with those two marks, which all keep working.

The app trusts its people in these ways:
- A designer can take a color out of its charts, remove it, and give its name to another shade, with no proposal. That's how a mistyped color is put right, and the history shows it.
- A keeper can invite another address of their own, and use it as the second person.
- A keeper can remove a chart, adopt a shade that was objected to in it, and add the chart again, though the history shows that.
- A teammate can take a name that another has just given up. Their earlier entries in the history then have that name, and nothing records either rename.
- Nothing sets aside the judgments of someone who was let in by mistake, even once they're disabled.
- An invitation still works after the admin who sent it has been disabled, and People doesn't say who sent it.

Imports have these limits:
- An import takes up to 200 colors, so a larger palette's export has to go in pieces.
- An import can't bring the palette up to date with a theme, since one changed shade refuses all of it. That takes a proposal.
- A theme that still has a color's old name is refused for a designer. For a keeper it adds a second color under that name, with no warning.
- Selecting and copying Export's JSON loses any U+2028 or U+0085 in a name, so importing it adds a color. The Copy button avoids that.

These also remain:
- An objection to a shade that's more than 16 away, in red, green or blue, gets no warning.
- A late edit of a chart or a color's label is accepted if that has changed and changed back meanwhile.
- An adoption sends back the judgments that the keeper saw, in up to 2 MB. That's enough for 20 colors with 2,000 pairs, each judged by 20 people.
- Once a proposal that was saved for one color has been converted, the earlier release that saved it won't start on the data.
- A minus that stands alone is left out of a CSS variable and doesn't tell names apart, so `Rh -` and `Rh (-)` count as `Rh`, as well as `Rh-`.
- A Hebrew or Arabic name breaks up the shade that follows it in the history and in an adoption's record, though what's saved is right.
- A long name with no spaces makes a pair's screen scroll sideways on a phone.
- On a short phone, the queue's notice that a press didn't count can cover part of the swatches.

## Parts
The page uses Stet's look, data_table, code_view, icons, and the widgets dialog, toasts, tabs, menus, shortcuts and combobox. It leaves out sortable, since a chart's order doesn't affect its pairs, diff_view, since a change is just two swatches, and tooltips, since every standing is spelled out. Trying shades adds colors with a plain combobox and not MultiSelect, since each gets a row of its own. The short lists of pairs and proposals are links, and the history is a feed, so those aren't data tables.

## Putting it online
Stet's pages are experimental.

For a hosting service, run `stet release --verify --target x86_64-linux-gnu` and then `stet deploy docker`, which adds a Dockerfile and out/backup. Ship everything in out/, and give it these settings. `stet doc DEPLOY BACKUPS` has the rest.
- HOST=0.0.0.0 serves other machines, and PORT is 8080 by default. HOSTS lists the names that people call it by, separated by commas, such as notes.example.com or a router's nas.lan or nas.fritz.box. The server refuses any other, apart from an address or a local name such as localhost.
- STET_BEHIND_PROXY=https says that a proxy in front of it handles TLS. With no proxy, as on a local network, set it to `none`. Passwords and cookies then travel unencrypted.
- DATA is the folder that it saves in, which has to be on a disk that lasts. After the first start, set DATA_THERE=1, so that it won't start empty if that disk is missing. Back it up with `out/backup --from FOLDER --to NEW_FOLDER`, and never with cp.
- ADMIN_EMAIL and ADMIN_PASSWORD add an admin. Use an address that's yours, since its mail can reset the password. If no admin can sign in, a new address adds another. Admins can demote or disable each other.
- SAVES_PER_SECOND limits how often each account may save, and is 20 by default. An account may save two seconds' worth at once. Raise it for a script that imports a large register.
- SMTP is the mail relay's HOST:PORT, and SMTP_LOGIN is user:password@HOST if it needs a login. MAIL_FROM is the sender's address, and SITE_URL is where a mail's links lead.
