# Notes

## Open questions for the owner
- **May a designer clear their own proposal?** The brief asks for "at least one reviewer", so today anyone on the team counts, colorblind or not. The keeper is warned when a pair rests on the proposer's word alone.
- **Should an objection outlive its author's account?** Today it does, since otherwise disabling someone would overrule them. The way past it is another shade.
- **Should a chart be refused if its pairs aren't cleared?** Today it isn't, because the register has to describe dashboards as they are. So a designer can take a color out of a chart and put it back after an adoption, or put a new color in its place. The chart then shows its uncleared pairs, and the history shows who did it.

## Rules that must always hold
1. A pair is cleared only when someone can tell those exact shades apart, and nobody says that they can't.
2. Nobody can give, change or remove a judgment in my name, not even an admin.
3. A color's shade changes only when a keeper adopts an open proposal for that shade.
4. A shade is adopted only if it's cleared against every color that it shares a chart with, as those colors and charts stand at that moment.
5. A proposal's color and shade never change, and one that's closed stays as it was closed.
6. Only a keeper adopts or declines a proposal, and only its author withdraws it.
7. Only designers enter colors and charts and propose shades, and only teammates judge.
8. A chart never lists a color that isn't in the palette.
9. Someone who hasn't been let in sees nothing of the register.
10. Nobody sees what I've said about my color vision unless I choose to share it.
11. The history is never rewritten. Every change to the register, except to a judgment's note, adds an entry in the name of whoever made it.
12. A proposal that's recorded as adopted was cleared and took effect, and its record of who cleared it is true.
13. An objection is always shown as one, whichever shade is named first.
14. An answer counts for the very pair that was drawn, and that's drawn in its exact shades, on white.

Each role may do all that the ones before it may.

| Role | May see | May do |
|-|-|-|
| Waiting | Their own account | Change their own name, password and color vision |
| Reviewer | The whole register, with who judged what | Judge pairs, and change or take back their own judgments |
| Designer | The same | Enter colors and charts, propose shades, and withdraw their own proposals |
| Keeper | Also everyone's email address | Adopt or decline proposals. Let in, invite and disable reviewers and designers |
| Admin | The same | Give any role, and demote or disable other admins |

## Other rules
- A shade is an opaque sRGB color. Shades that differ by one digit are different, and share no judgments.
- A judgment is about two shades, in either order. It counts wherever they meet, whatever the colors are called.
- Two colors with the very same shade can't be judged, and are never cleared.
- Two colors can't have the same name, whatever its capitals. A chart lists from 2 to 20 different colors.
- A color can have several open proposals, for different shades. Adopting one leaves the others open.
- A color can't be removed while a chart or an open proposal uses it. Judgments and closed proposals outlive it.
- A color that's in no chart has no pairs, so a keeper can adopt a shade for it at once.
- An objection that comes after an adoption doesn't undo it. The pair and its charts are shown as too alike.
- My queue has each pair that's in use or proposed and that I haven't judged, even if others have. Proposals' pairs come first, and those already too alike come last. It doesn't show what others said.
- The queue ignores an answer in the first 0.4 seconds of a pair, so that a double click can't judge it unseen.
- Judgments are never anonymous. People choose their own names, which needn't be unique.
- A proposal warns if no one who shares that they're colorblind has judged a cleared pair. That doesn't stop its adoption.
- The history has each change of a verdict, but not of its note, and has nothing about accounts.
