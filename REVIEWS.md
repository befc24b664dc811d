# Reviews

Bugs 1, 3, 4, 6, 7 and 8 have since been fixed. README.md has the other bugs and the gaps, as limits.

## 2027-01-09, of b5ff1b1
I tried the built server by script and in Chromium, and the page in scenes: odd names and shades, malformed and huge JSON, Export and back in, lost, late and repeated answers, two windows, a visitor, two admins demoting each other, and killing the server during imports. With 400 colors, 300 charts and 15 proposals for 20 colors each, every screen that I timed came in about a second or less. I found no way to adopt an uncleared shade, overrule a judgment or lose saved work.

### Bugs, worst first
1. **Two colors, or two teammates, can have names that read the same.** NOTES.md says that names are the same whatever their spacing, invisible characters or punctuation, and the ticket refuses a name that's given twice. So the second of each of these should be refused, or be taken for the first.
   - Add `Men's wear`, #111111, and import `{"Men’s wear": "#222222"}`, with the curly apostrophe that a phone or a word processor types. It says "1 added", and the palette has both. With the straight one, it's rightly refused. `{"Women's": "#111111", "Women’s": "#222222"}` gives "2 added".
   - Both are also added of `2024-25` and `2024–25`, `Misc...` and `Misc…`, `売上(税込)` and `売上（税込）`, and `Margin %` and `Margin%`. With `Self-serve` and the same with a non-breaking hyphen (U+2011), the two tiles' names look identical.
   - It gets round rule 9. A designer renames `Self-serve` to `Old`, and can then rename another color to `Self‑serve` with U+2011, though `Self serve` is refused.
   - `Pat O'Brien` and `Pat O’Brien` can both be invited, and a reviewer can rename themselves `Mary‐Jo` (U+2010) beside `Mary-Jo`. Dee can rename herself U+202E followed by `yar`, which is drawn as "ray". A pair's record then has two judgments by "ray", and the words of hers are drawn backward.
2. **A minus sign that stands alone doesn't count in a name.** NOTES.md says that `-` counts unless it's a hyphen between words, and that a CSS variable keeps it.
   - Import `{"Delta": "gray", "Delta (+)": "blue", "Delta (-)": "red"}`. It should add three colors. It's refused with "Entry 3, “Delta (-)”: Entry 1 already has that name." Add a color refuses such names too.
   - With `Rh` in gray, `{"Rh -": "gray"}` should add a color. It says "0 added, 1 already there".
   - Export's CSS has `--chart-variance-\+` for `Variance (+)`, but plain `--chart-variance` for `Variance (-)`.
3. **A request to hide my color vision can be refused, and it's then shown.** Ray shares Deutan, and has his account open in windows A and B. In A he unticks "Show this beside my judgments", and doesn't save yet. In B he saves "I'd rather not say", and then saves Deutan, shared, in a request that takes 5 seconds. A second later he presses Save in A. It should end up hidden, since NOTES.md accepts that from any screen, and it's his latest choice (rule 12). But A says "That wasn't saved", B's request lands, and Kim sees that he's Deutan. The refusal alone needs no slow request: `visions/choose` answers such a stale request to hide with 400 `changed_elsewhere`.
4. **"Try again from this" can propose undoing someone else's adoption.** Kim adopts a proposal of #888888 for Other and #222222 for Tax. Dee tries again from it, and types #333333 for Tax. She doesn't touch Other, which says "Unchanged". Kim then adopts #999999 for Other, and Dee presses Propose it. The proposal should be for Tax alone, since NOTES.md leaves out an unchanged color even if its shade changes meanwhile. It also has Other, "#999999 to #888888", and is ready to adopt.
5. **Importing an export can add a color,** against rule 18, though it takes a rare name. Add `line`, U+2028, `sep` as one name (U+0085 does it too). In Export's JSON, select the text, copy it with Ctrl+C, and paste it into Import. Nothing should change, but a second color, `linesep`, is added. Export's Copy button gives text that changes nothing.

### Known gaps, for the owner to decide
I tried each of these, which README.md or NOTES.md already names.
- **An import can't keep the palette up to date with a theme,** as the ticket asks. One changed shade refuses all of it. This is NOTES.md's open question.
- **A theme that still has a color's old name** is refused whole for a designer. For a keeper it adds a second color under that name, with no warning.
- **A palette of over 200 colors can't be imported from its own export** in one piece.
- **A designer can repaint a name with no proposal.** Dee took Cost out of its chart, removed it, added Cost in a shade that Ray can't tell from its neighbor, and put that in the chart. The chart then shows a pair that's too alike, but nobody was asked.
- **A keeper can be their own second person.** Kim invited another address, cleared her own proposal from it, and adopted it.
- **A moved shade escapes an objection with no warning.** Ray couldn't tell #D62728 from #2CA02C. #D62739, which is 17 away in blue alone, was adopted beside #2CA02C with no mention of that.
- **Letters from another alphabet pass for a name that's taken:** `Соst`, with a Cyrillic С and о, was added beside `Cost`.

## 2027-01-09, again, of 52d239b
The code is the same, so the bugs above still stand, and the numbers go on from theirs. I looked where that review didn't, on the built server, in Chromium and in scenes:
- The queue and a pair's screen on a slow or broken connection, double clicks and taps, a session that ends, and another account in the same browser.
- Two designers editing one chart, and tried shades after Back and a reload.
- Invitations through a mail relay that's down or refuses an address, a restart with mail waiting, and ADMIN_EMAIL set to a disabled or an existing account.
- Starting on data that was saved by builds of 148d815 and 3715065.
- Names with markup or right-to-left text, and long ones at widths from 320 to 1,280 pixels.
- README.md's largest adoption. A keeper's page adopted 20 colors with 1,990 pairs, each judged by 20 people.

### Bugs, worst first
6. **In the queue, Undo can take back the wrong answer, and so remove an objection.** Dee proposes #8C564B for Cost, and Kim clears its three pairs. Ray presses N for the first, #1F77B4, which blocks the proposal. With requests taking 0.8 seconds, he presses Y for the second by mistake, and clicks Undo half a second later. That should take back the Y, which is his last answer, or else do nothing. Instead the Y stays, his objection to the first pair is taken back, and the proposal has all three pairs cleared. The row beside Undo did still have the first pair, but nothing showed that the Y was on its way. Afterward the first pair is asked again, and the screen has no sign of the Y and no Undo for it.
7. **The queue drops a corrected answer without saying so.** With requests taking 1.5 seconds, or while offline, Ray clicks "I can tell them apart". The same pair stays drawn, with both buttons looking ready, and about a second later he clicks "I can't tell them apart". His objection should be saved, or he should be told that it wasn't, as a pair's own screen does with "your last press didn't count". The queue saves "can tell" and moves on with no notice. The only sign is the usual "You can tell them apart." under the next pair.
8. **A color that's tried alone and left unchanged can be proposed, to undo an adoption.** Dee opens "Propose a shade" for Other, #7F7F7F, and touches nothing. She presses Propose it, in a request that takes 3 seconds, and meanwhile Kim adopts #999999 for Other. It should be refused, as it is with no adoption, since NOTES.md leaves out an unchanged color even if its shade changes meanwhile. Instead Dee has a proposal from #999999 to #7F7F7F, which is ready to adopt. A short spell offline does it too. Unlike bug 4, this doesn't start from a proposal, and nothing is typed.
9. **A Hebrew or Arabic name breaks up the shade that follows it.** Add `הכנסות`, #1F77B5. The history should show the name and then "#1F77B5". It draws "#1" to the left of the name, and "F77B5" joined to its right. An adoption's record does the same to a neighbor: `تكلفة`, #2CA02D is drawn as "2#", the name, and "CA02D". What's saved is right.
10. **A long name with no spaces makes a pair's screen wider than a phone.** Put `revenue_recognized_net_of_refunds_prior_year_constant_fx` in a chart, and open its pair at 390 pixels. It should wrap, as it does on the other screens, but the page is 418 wide and scrolls sideways.

### More gaps, for the owner to decide
I tried each of these. NOTES.md allows the first three, and doesn't mention the last.
- **A keeper alone can adopt a shade over an objection, by removing the chart for a moment.** Ray couldn't tell #1F77B5 from Revenue's #1F77B4, so Kim was refused when she adopted her own proposal for it. She removed the chart, adopted it, and added the chart again. The chart and the history show that, but the proposal just says "Adopted by kim", with no pairs.
- **Nothing can set aside the judgments of someone who was let in by mistake.** Zed cleared #FF7F0F against #FF7F0E, and was disabled. The proposal was still "Ready to adopt" on his word alone, with no sign that he's disabled, and was adopted. His objection to another pair also stands, and only he could take it back.
- **A name that a teammate gives up can be taken at once, and the history follows.** Ray renamed himself "Ray M", and Dee took "ray". Her earlier entries then read "ray added the color Cost", and nothing records either rename.
- **An invitation outlives the admin who sent it.** The first admin invited another address as an admin, and was then disabled by Ann. That link still worked, and the new account disabled Ann. People lists the invitation, but not who sent it.
