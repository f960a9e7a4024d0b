# Reviews

## 2027-01-09, of f0dc349
One bug, and seven points for the owner. Each was seen in the built program.

I tried codes that are renamed, split and dropped; backdated and future edits; twelve `record`s at
once; byte-order marks, CR LF and odd titles; files that are linked, empty, doubled or cut short; an
office inside another; `expand`'s output as deals.txt; a full disk for output; time zones; the
deepest nesting and the last date. test/model.py passed on 200 new seeds. No command took 4 seconds
with 40,000 deals and 1,000 past definitions, with 3,000 deals for one book, or with 7,000 languages.

### Bug: `record` takes a code away from a deal for `ALL` or `WORLD`, and a clash disappears
regions.txt has these lines, and history.txt has the same, each after `2000-01-01`.

    languages ALL = de en fr
    countries WORLD = DE FR GB US
    editions ALL = print ebook audio

deals.txt has:

    A1 | Tides | Ash | 2020-01-01 | 2020-01-01.. | exclusive | en | WORLD | ALL ex (print)
    A2 | Tides | Birk | 2027-01-09 | 2027-02-01.. | exclusive | en | WORLD | ALL ex (ebook)

`clashes` says that both hold `en | DE | audio on 2027-02-01`, and exits with 1. Take `audio` off
regions.txt, and it still does. Then run `record` on 2027-01-09, or with that as `--from`.

**The right answer:** `record` refuses for A2, or the clash is still reported afterwards. Rule 9 says
that `record` never changes a deal on file, and NOTES.md says that it refuses a deal that may have
been signed under either list.

**What it did:** `record` saved the edit and exited with 0, without naming A2. `clashes` then printed
only `No clashes.` and exited with 0. `expand` shows no change in A2.

It takes a deal that was signed on or after the `--from` date, so backdating reaches older deals too.
With just `en | WORLD | ALL` on file, signed on 2026-06-01, an offer for `en | GB | ALL` is `blocked`.
Rename GB to UK and run `record --from 2026-03-01`, and the offer is `clear`, with only the note that
it wants GB.

### For the owner to decide
Most of these follow from a rule in NOTES.md or README.md. The costliest come first.

1. **Should `SD = SD SS` in the history reach the regions that had SD?** With it, a 2005 deal for `SD`
   holds South Sudan, but a 2005 deal for `AFRICA`, then `EG SD`, doesn't. `available` offers SS, and
   an offer for it is `clear`. Neither has a note, since SD is still listed. The same silence follows
   any split where the old code stays, if nobody edits the history.
2. **Should `Ł` and `Ø` count as accented?** With all of `Łódź Nights` sold, `Lodz Nights` in
   books.txt is listed with `ALL | WORLD | ALL`, and its offer is `clear`. That fits the definition
   of an accent, but a user who reads rule 8 may expect a refusal. `Salt and Sea` is listed in the
   same way beside `Salt & Sea`, and so is `The Salt Road # sold`, where a comment was meant.
3. **Should an offer be `clear` if it may want the successor of a sold code?** A deal holds GB, which
   is renamed UK. An offer for UK is `clear`, and `check` exits with 0, so the note is the only
   warning. An offer for `WORLD ex (GB)` takes in UK, and gets no note of its own.
4. **Should `available` warn of an edit that's recorded from a future day?** Take GB out of EU, and run
   `record --from 2027-02-01`. Beside a deal for `WORLD ex (DE, FR)`, `available` offers `EU` with no
   note. Sell that row on 2027-01-09, and the two clash over GB. `record`'s advice to give a later
   `--from` leads here.
5. **Should an offer of no rights be `clear`?** One for `DE ex (WORLD)`, written the wrong way round,
   is `clear` with no note.
6. **Should a books.txt that links to a missing file be refused?** It's taken as empty, so the new
   books drop off the list without a word. NOTES.md refuses one "that's there but can't be read".
7. **Should a deals.txt with no final line break get a note?** If it's cut after the `PRINT` of
   `PRINT, ebook`, the shorter deal is accepted, and any later deals are gone.
