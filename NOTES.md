# Notes

## Open questions for the owner
None.

## Rules that must always hold
1. A pair is cleared only when someone can tell those exact shades apart, and nobody says that they can't.
2. Nobody can give, change or remove a judgment of my account's, not even an admin.
3. A color's shade changes only when a keeper adopts an open proposal for that shade. An adoption gives all of a proposal's colors their shades at once, and changes no other color. Nobody ever sees part of one, even after a crash.
4. A proposal is adopted only if every pair that it leaves in a chart with one of its colors is cleared, as the colors and charts stand at that moment.
5. No proposal is adopted unless, for each of those pairs, someone other than its proposer can tell them apart, and nobody says that they can't.
6. A proposal's colors and shades never change, and one that's closed stays as it was closed.
7. Only a keeper adopts or declines a proposal, and only its author withdraws it.
8. Only designers enter colors and charts and propose shades, and only teammates judge.
9. A designer can't pass a name from one color in the palette to another.
10. A chart never lists a color that isn't in the palette.
11. Someone who hasn't been let in sees nothing of the register.
12. Nobody sees what I've said about my color vision unless I choose to share it. Nobody sees it while I'm disabled, or after my latest choice was to hide it.
13. The history is never rewritten. Every change to the register, except to a judgment's note, adds an entry under the account that made it. It's shown with that account's name as it is now.
14. A proposal that's recorded as adopted was cleared and took effect, and its record of who cleared it is true.
15. An objection is always shown as one, whichever shade is named first.
16. An answer counts for the very pair that was drawn, and that's drawn in its exact shades, on white.
17. An import is saved whole or not at all.
18. Importing what Export has just given changes nothing.
19. The queue never takes back an answer other than my latest, and never silently drops a correction made while it's saving.
20. A color that I left unchanged is never in my proposal, however slow the connection is.

Each role may do all that the ones before it may.

| Role | May see | May do |
|-|-|-|
| Waiting | Their own account | Change their own name, password and color vision |
| Reviewer | The whole register, with who judged what | Judge pairs, and change or take back their own judgments |
| Designer | The same | Enter colors and charts, import colors, propose shades, and withdraw their own proposals |
| Keeper | Also everyone's email address | Adopt or decline proposals. Give a color a name that another has had. Let in, invite and disable reviewers and designers |
| Admin | The same | Give any role, and demote or disable other admins |

## Other rules
- A shade is an opaque sRGB color. Shades that differ by one digit are different, and share no judgments.
- A judgment is about two shades, in either order. It counts wherever they meet, whatever the colors are called.
- Two colors with the very same shade can't be judged, and are never cleared.
- Two colors can't have the same name, whatever its capitals, spacing, invisible characters or punctuation. Curly quotes, dashes and hyphens of every kind, the ellipsis and full-width punctuation count as their plain forms. The signs `+ - < > = % # $ *` do count, apart from a hyphen between words, but spaces beside them don't. A chart lists from 2 to 20 different colors.
- A dash between words may be a hyphen or a minus, so `Net-5` is the same as both `Net 5` and `Net -5`, though those two differ. Two names that would make one CSS variable are also the same, such as `< 5` and `<-5`.
- A designer can't give a color, new or renamed, a name that another color still in the palette has had, and is told which. A removed color's names are free again. Those names are compared in the same way. Names that were given up before the register began to keep them don't count.
- Designers edit charts freely, even to add or drop uncleared pairs, since the register describes dashboards as they are.
- Every name has to have something that can be seen. A color's or a person's new name is refused if it has U+202D or U+202E, and says why.
- A color's CSS variable depends only on its own name, and keeps those signs, so "Margin %" is `--chart-margin-\%`. It keeps punctuation beyond ASCII as it's spelled. If an earlier release saved two names that make one variable, the second's ends in `_`.
- An import takes one JSON object of 1 to 200 entries, each a color's name and its shade. Those are read and compared as in "Add a color", so a designer can't import another color's former name. It counts as one save.
- An import adds each color that's new, with nothing for what it stands for, and with an entry in the history as if it were added by hand, in the text's order. A color that's there in that shade is left alone. It then says how many were added, and how many were already there.
- An import is refused at its first entry that has a bad name or shade, means the same color as an earlier entry, or gives a color in the palette another shade. That goes for a keeper's too, and it opens no proposal. The refusal has that entry's number and name and the reason, and the text stays in the box.
- An export can't be imported in one piece if it has over 200 colors, or a name from an earlier release that can't be seen. If such a release saved two names that now count as one, an entry means the one that's spelled like it, so an import may list both.
- A proposal gives new shades to between 1 and 20 different colors, and is adopted, declined or withdrawn whole. It's refused if a color is repeated, is missing or already has that shade, or if an open proposal has exactly the same colors and shades, in any order.
- A proposal's pairs are every two colors that share a chart, where at least one is in the proposal. Each counts once, in the shades that they'd have after adoption. Clearing, the second person, the warnings and the queues all go by these, and each chart at stake counts its own share of them.
- Proposals may overlap, and adopting one leaves the others open. An open proposal's page lists, once each and newest first, the other open ones for its colors or their neighbors.
- If a color has meanwhile got the very shade proposed, the page says so, and its pairs still count. While all of them have, the proposal shows "Nothing left to change", and can only be declined or withdrawn.
- An adoption's record has each color's old and new shade, and each pair with those who cleared it. Proposing and closing each add one entry to the history, which names every color and shows its shades.
- Trying starts from a color, a chart, the palette or any proposal, whose removed colors are left out. Suggestions go by the other shades being tried. Once a color's entry is the shade that the palette has, however that came about, it's unchanged, and follows the palette until I give it another shade. What's being tried is kept in the screen's address, so it survives Back and a reload.
- While just one color is being tried, and is unchanged, the screen shows its pairs as they stand. Several unchanged colors show none.
- A sentence about a proposal for several colors names up to six pairs, and counts the rest. The list of pairs has them all.
- A color can't be removed while a chart or an open proposal uses it. Judgments and closed proposals outlive it.
- A pair that only its proposer has cleared "needs a second person" on that proposal and its charts at stake, and is cleared everywhere else. Any other account counts as a second person. Trying shades shows what they would need if I proposed them.
- A color that's in no chart has no pairs, so a keeper can adopt a shade for it at once.
- A proposal warns once of each objection to a nearby pair, naming the objector and those two shades, until that person has judged the exact pair. README.md says what's nearby. That doesn't stop its adoption.
- An adoption is refused if a judgment that the keeper's screen showed has gone, one of its colors or the shades beside one have changed, or that screen lacked such a warning, even if it's still cleared. They can look, and press again.
- An answer is refused if my verdict on that pair has changed since its screen was drawn, even if it has changed back.
- An objection that comes after an adoption doesn't undo it. The pair and its charts are shown as too alike.
- My queue has each pair that's in use or proposed and that I haven't judged, even if others have. Proposals' pairs come first, and those already too alike come last. It doesn't show what others said.
- The queue ignores an answer in the first 0.4 seconds of a pair, even one that Undo brings back, so that a double click can't judge it unseen.
- The queue shows when an answer is being saved. The other answer, Skip or Undo, pressed meanwhile, does nothing, and a notice says that it didn't count. That stays until I next answer or undo. Repeating the same answer gets no notice.
- Undo is refused if I've since saved an answer or a note for another pair, as in another window. After an answer that couldn't be saved, there's no Undo.
- Judgments are never anonymous. People choose their own names.
- Among people who have been invited or let in, disabled ones included, a rename, an invitation or a letting in is refused if it would make two names the same. They're compared as colors' names are. Giving a role to someone who's waiting is a letting in.
- Anyone may ask to join, and may take any name while they wait. Two teammates whom an earlier release let share a name keep working, and may keep it.
- An admin whom ADMIN_EMAIL adds is called "Admin", or if that's taken, "Admin 2" and so on.
- A proposal warns if no one who shares that they're colorblind has judged a cleared pair. That doesn't stop its adoption.
- A disabled person's judgments all still count, since disabling must not overrule anyone. Their color vision is treated as unshared until they're enabled.
- A request to share my color vision is refused if I've saved any choice since its screen was drawn, or since I began to change its form. I can look, and press again. A choice that doesn't show it is accepted from any screen, whatever is saved or being saved by then.
- Let in is refused for someone who has meanwhile been given a role or disabled.
- The history has each change of a verdict, but not of its note, and has nothing about accounts.
- Each account, even one that's waiting, may try 20 saves a second, and 40 at once after a rest. The rest are refused with 429 and save nothing, and a page sends its own again. Reading isn't limited, and signing in, joining and resetting a password have only the server library's own limits.
