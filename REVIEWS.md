# Reviews
Both bugs below have been mended, and so have points 4, 6 and 10. The owner has let the other points
stand as built.

## 2027-01-09, of f0dc349
One bug, and seven points for the owner. Each was seen in the built program.

I tried codes that are renamed, split and dropped; backdated and future edits; twelve `record`s at
once; byte-order marks, CR LF and odd titles; files that are linked, empty, doubled or cut short; an
office inside another; `expand`'s output as deals.txt; a full disk for output; time zones; the
deepest nesting and the last date. test/model.py passed on 200 new seeds. No command took 4 seconds
with 40,000 deals and 1,000 past definitions, with 3,000 deals for one book, or with 7,000 languages.

### Bug: `record` takes a code away from a deal for `ALL` or `WORLD`, and a clash disappears
regions.txt has these lines, and history.txt has the same, each after `2000-01-01`.

    languages ALL = de en fr
    countries WORLD = DE FR GB US
    editions ALL = print ebook audio

deals.txt has:

    A1 | Tides | Ash | 2020-01-01 | 2020-01-01.. | exclusive | en | WORLD | ALL ex (print)
    A2 | Tides | Birk | 2027-01-09 | 2027-02-01.. | exclusive | en | WORLD | ALL ex (ebook)

`clashes` says that both hold `en | DE | audio on 2027-02-01`, and exits with 1. Take `audio` off
regions.txt, and it still does. Then run `record` on 2027-01-09, or with that as `--from`.

**The right answer:** `record` refuses for A2, or the clash is still reported afterwards. Rule 9 says
that `record` never changes a deal on file, and NOTES.md says that it refuses a deal that may have
been signed under either list.

**What it did:** `record` saved the edit and exited with 0, without naming A2. `clashes` then printed
only `No clashes.` and exited with 0. `expand` shows no change in A2.

It takes a deal that was signed on or after the `--from` date, so backdating reaches older deals too.
With just `en | WORLD | ALL` on file, signed on 2026-06-01, an offer for `en | GB | ALL` is `blocked`.
Rename GB to UK and run `record --from 2026-03-01`, and the offer is `clear`, with only the note that
it wants GB.

### For the owner to decide
Most of these follow from a rule in NOTES.md or README.md. The costliest come first.

1. **Should `SD = SD SS` in the history reach the regions that had SD?** With it, a 2005 deal for `SD`
   holds South Sudan, but a 2005 deal for `AFRICA`, then `EG SD`, doesn't. `available` offers SS, and
   an offer for it is `clear`. Neither has a note, since SD is still listed. The same silence follows
   any split where the old code stays, if nobody edits the history.
2. **Should `Ł` and `Ø` count as accented?** With all of `Łódź Nights` sold, `Lodz Nights` in
   books.txt is listed with `ALL | WORLD | ALL`, and its offer is `clear`. That fits the definition
   of an accent, but a user who reads rule 8 may expect a refusal. `Salt and Sea` is listed in the
   same way beside `Salt & Sea`, and so is `The Salt Road # sold`, where a comment was meant.
3. **Should an offer be `clear` if it may want the successor of a sold code?** A deal holds GB, which
   is renamed UK. An offer for UK is `clear`, and `check` exits with 0, so the note is the only
   warning. An offer for `WORLD ex (GB)` takes in UK, and gets no note of its own.
4. **Should `available` warn of an edit that's recorded from a future day?** Take GB out of EU, and run
   `record --from 2027-02-01`. Beside a deal for `WORLD ex (DE, FR)`, `available` offers `EU` with no
   note. Sell that row on 2027-01-09, and the two clash over GB. `record`'s advice to give a later
   `--from` leads here.
5. **Should an offer of no rights be `clear`?** One for `DE ex (WORLD)`, written the wrong way round,
   is `clear` with no note.
6. **Should a books.txt that links to a missing file be refused?** It's taken as empty, so the new
   books drop off the list without a word. NOTES.md refuses one "that's there but can't be read".
7. **Should a deals.txt with no final line break get a note?** If it's cut after the `PRINT` of
   `PRINT, ebook`, the shorter deal is accepted, and any later deals are gone.

## 2027-01-09, a second review, of c1ea758
One new bug, and six more points for the owner. Each was seen in the built program. The code hasn't
changed since the review above, so its bug and its points are still open.

I looked where that review didn't: codes that are merged, or that become a region; a `record` that's
undone; non-exclusive deals and older offers beside an edit; the program's own output pasted back;
odd spaces and control characters; odd arguments and folder names; links that leave the folder; and a
release that's moved, linked to and run among stray Python files. Five commands on 3,000 damaged
copies of example/ gave no panic and no disagreement, and no refused `record` changed the history.
Both readers agreed on 5,000 odd lines from `write_deal`. I also ran large offices with 140 editions,
500 regions, 500 dropped codes, or 300 offers for one book. The slowest run, on a busy machine, was
16 seconds, for `check` with 140 editions, 10,000 deals and 1,000 offers.

### Bug: no note when a deal holds a dropped code through `ALL ex (…)`
regions.txt has these lines, and history.txt has the same, each after `2000-01-01`.

    languages ALL = de en
    countries WORLD = DE GB US
    editions ALL = hardback paperback mass-market ebook

deals.txt has the first of these lines, and offers.txt has the second.

    A1 | Tides | Ash | 2020-01-01 | 2020-01-01.. | exclusive | en | WORLD | ALL ex (paperback)
    N1 | Tides | Birk | 2027-01-09 | 2027-02-01.. | exclusive | en | WORLD | paperback

The office now counts `mass-market` as `paperback`, so take it off regions.txt and run `record`. Run
`available` and `check`. Then move N1 to deals.txt, and run `clashes`.

**The right answer:** all three note that `A1 holds mass-market, no longer listed`, as they do if A1
is written as `hardback, mass-market, ebook`. NOTES.md promises a note for each exclusive deal that
holds a code that has left today's list. A1 does hold it: beside a 2020 deal for `mass-market`,
`clashes` says that both hold `en | DE | mass-market`.

**What it did:** `available` offered `en | WORLD | paperback`, `check` called N1 `clear`, and `clashes`
printed `No clashes.` None had a note, so the mass-market rights are sold twice with no warning.

The owner's examples give no note to a deal for plain `WORLD` or `ALL`, and it needs none, since it
holds any successor too. A1 doesn't.

### For the owner to decide
These go on from the seven above. The costliest come first.

8. **Should `check` note a non-exclusive deal's dropped codes?** A non-exclusive deal has `en | GB | ALL`,
   and GB is renamed UK. An exclusive offer for `en | UK | ALL` is `clear`. Unlike point 3, there's no
   note at all, so what someone shares is sold as exclusive.
9. **Should `check` warn that an offer is dated before an edit to its regions?** A deal holds
   `en | US | ALL`, and an offer for `en | EU | ALL` is dated 2026-10-01. Add US to EU, and run `record`.
   The offer is `clear` with no note, though it's still unsigned, and is `blocked` with today's date.
10. **Should a title that `available` prints always name the same book?** A tab or an invisible
    direction mark, which often comes with pasted text, is printed as `�`. So `The Salt Road` and U+200E
    prints as `The Salt Road�`, which `--title` refuses. Copied into a new deal, it makes a second book.
    `clashes` misses the double sale, and `available` lists that title twice, once with sold rights.
11. **Should a split count if the old code becomes a region?** Replace `ebook` with `epub kindle`, add
    `editions ebook = epub kindle`, and run `record`. Beside a deal for `en | WORLD | ebook`, an offer in
    the very same words is `clear`, and `available` lists `ALL | WORLD | ALL`. Each has only a note that
    `ebook` is no longer listed, though regions.txt says what it became.
12. **Should a code that's recorded by mistake, and undone that day, still count?** Add `oops` to the
    editions, `record`, take it out, and `record` again. Older deals for `ALL ex (PRINT)` and
    `ALL ex (DIGITAL)` now clash over `oops` until somebody edits history.txt, though the line that
    listed it was never in force. Two such deals that ended in 2005 also clash over a `podcast` that's
    first listed in 2027, "on 2001-01-01".
13. **Should two offices be able to share a regions.txt?** A file that's a link to somewhere outside
    its folder is refused with exit 2, and with advice to edit package.stet. README.md doesn't say so.
