# Notes

## Open questions for the owner
None.

## Rules that must always hold
1. A pair is cleared only when someone can tell those exact shades apart, and nobody says that they can't. An objection is always shown as one, whichever shade is named first.
2. Nobody can give, change or remove a judgment of my account's, not even an admin.
3. A color's shade changes only when a keeper adopts an open proposal for that shade. An adoption gives all of a proposal's colors their shades at once, and changes no other color. Nobody ever sees part of one, even after a crash.
4. A proposal is adopted only if each of its pairs is cleared by someone other than its proposer, as the colors and charts stand at that moment. One that's recorded as adopted took effect, and its record of who cleared it is true.
5. A proposal's colors and shades never change, and one that's closed stays as it was closed.
6. Nobody sees or does more than their role allows, in the table below. Only its author withdraws a proposal.
7. A designer can't pass a name from one color in the palette to another.
8. A chart never lists a color that isn't in the palette.
9. Nobody sees what I've said about my color vision unless I choose to share it. Nobody sees it while I'm disabled, or after my latest choice was to hide it.
10. The history is never rewritten. Every change to the register, except to a judgment's note, adds an entry under the account that made it.
11. An answer counts for the very pair that was drawn, and that's drawn in its exact shades, on white.
12. The queue never takes back an answer other than my latest, and never silently drops a correction made while it's saving.
13. An import is saved whole or not at all, and importing what Export has just given changes nothing.
14. A color that I left unchanged is never in my proposal, however slow the connection is.

Each role may do all that the ones before it may.

| Role | May see | May do |
|-|-|-|
| Waiting | Their own account, and nothing of the register | Change their own name, password and color vision |
| Reviewer | The whole register, with who judged what | Judge pairs, and change or take back their own judgments |
| Designer | The same | Enter colors and charts, import colors, propose shades, and withdraw their own proposals |
| Keeper | Also everyone's email address | Adopt or decline proposals. Give a color a name that another has had. Let in, invite and disable reviewers and designers |
| Admin | The same | Give any role, and demote or disable other admins |

## Other rules
**Names**
- Two names count as one if they differ only in capitals, spacing, invisible characters or punctuation, or if they'd make one CSS variable, as `< 5` and `<-5` would. Curly quotes, dashes of every kind, the ellipsis and full-width punctuation count as their plain forms. The signs `+ - < > = % # $ *` do count, but spaces beside them don't. A dash between words may be a hyphen or a minus, so `Net-5` is both `Net 5` and `Net -5`, though those two differ.
- Every name has to have something that can be seen. A color's or a person's new name is also refused if it has U+202D or U+202E, and then if it's taken.
- A color's name is taken if another color has it. For a designer, it's also taken if another that's still in the palette has had it since the register began to keep former names, and they're told which.
- A person's name is taken if someone who has been invited or let in has it, even if they're disabled. That stops a rename, an invitation, and letting in or giving a role to someone who's waiting. While they wait, they may have a name that's taken. An admin whom ADMIN_EMAIL adds is called "Admin", or else "Admin 2" and so on.
- A color's CSS variable depends only on its own name. It keeps the signs, so "Margin %" is `--chart-margin-\%`, and keeps punctuation beyond ASCII as it's spelled.
- If an earlier release saved two names that now count as one, both may be kept. Where they make one variable, the second's ends in `_`. An import may list both, and each entry means the one that's spelled like it.

**Colors and charts**
- A shade is an opaque sRGB color. Shades that differ by one digit are different, and share no judgments.
- A chart lists from 2 to 20 different colors. Designers edit charts freely, even to add or drop uncleared pairs, since the register describes dashboards as they are.
- A color can't be removed while a chart or an open proposal uses it. Judgments and closed proposals outlive it.

**Imports**
- An import is one JSON object of at least one color's name and shade, which are read as in "Add a color". It counts as one save.
- It adds each color that's new, in the text's order, as if by hand and with nothing for what it stands for. A color that's there in that shade is left alone. It then says how many were added, and how many were already there.
- It's refused at its first entry that has a bad name or shade, means the same color as an earlier entry, or gives a color in the palette another shade. That goes for a keeper's too, and it opens no proposal. The refusal has that entry's number and name and the reason, and the text stays in the box. So an export is refused if an earlier release saved a name in it that can't be seen.

**Judging**
- A judgment is about two shades, in either order. It counts wherever they meet, whatever the colors are called. Two colors with the very same shade can't be judged, and are never cleared.
- Judgments are never anonymous. A disabled person's all still count, since disabling must not overrule anyone.
- An answer is refused if my verdict on that pair has changed since its screen was drawn, even if it has changed back.
- My queue has each pair that's in use or proposed and that I haven't judged, even if others have. Proposals' pairs come first, and those already too alike come last. It doesn't show what others said.
- The queue ignores an answer in the first 0.4 seconds of a pair, even one that Undo brings back, so that a double click can't judge it unseen.
- The queue shows when an answer is being saved. The other answer, Skip or Undo, pressed meanwhile, does nothing, and a notice says that it didn't count. That stays until I next answer or undo. Repeating the same answer gets no notice.
- Undo is refused if I've since saved an answer or a note for another pair, as in another window. After an answer that couldn't be saved, there's no Undo.

**Trying shades**
- Trying starts from a color, a chart, the palette or any proposal, whose removed colors are left out. What's being tried is kept in the screen's address, so it survives Back and a reload.
- It shows what the shades would need if I proposed them, and suggestions go by the other shades being tried.
- Once a color's entry is the shade that the palette has, however that came about, it's unchanged, and follows the palette until I give it another shade. One that's tried alone then shows its pairs as they stand, and several show none.

**Proposals**
- A proposal is adopted, declined or withdrawn whole. It's refused if it has no color, if one is repeated, is missing or already has that shade, or if an open proposal has exactly the same colors and shades, in any order.
- Each of its pairs counts once, and each chart at stake counts its own share of them. A color that's in no chart has no pairs, so a keeper can adopt a shade for it at once.
- A pair that only its proposer has cleared "needs a second person" on that proposal and its charts at stake, and is cleared everywhere else. Any other account counts as a second person.
- A proposal warns once of each objection to a nearby pair, naming the objector and those two shades, until that person has judged the exact pair. It also warns of a cleared pair that no one who shares that they're colorblind has judged. Neither stops its adoption.
- A sentence about a proposal for several colors names up to six pairs, and counts the rest. The list of pairs has them all.
- Proposals may overlap, and adopting one leaves the others open. An open proposal's page lists, once each and newest first, the other open ones for its colors or their neighbors.
- If a color has meanwhile got the very shade proposed, the page says so, and its pairs still count. While all of them have, the proposal shows "Nothing left to change", and can only be declined or withdrawn.
- An adoption is refused if a judgment that the keeper's screen showed has gone, one of its colors or the shades beside one have changed, or that screen lacked a warning of an objection, even if it's still cleared. They can look, and press again.
- An adoption's record has each color's old and new shade, and each pair with those who cleared it. An objection that comes afterward doesn't undo it, and the pair and its charts are shown as too alike.

**The history**
- Each entry is shown with its account's name as it is now. There are none about accounts.
- Proposing and closing each add one entry, which names every color and shows its shades.

**Accounts**
- Anyone may ask to join, and people choose their own names. Let in is refused for someone who has meanwhile been given a role or disabled.
- A request to share my color vision is refused if I've saved any choice since its screen was drawn, or since I began to change its form. I can look, and press again. A choice that doesn't show it is accepted from any screen, whatever is saved or being saved by then.
- While I'm disabled, my color vision is treated as unshared, until I'm enabled.
- The limit on saves (SAVES_PER_SECOND in README.md) holds for each account, even one that's waiting. A save beyond it is refused with 429 and saves nothing, and a page sends its own again. Reading isn't limited, and signing in, joining and resetting a password have only the server library's own limits.
