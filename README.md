# Foreign Rights Shorthand Reader

`rights` reads a publisher's deals, with the regions that were in force when each was signed. It
lists the languages, countries and editions that are still for sale, finds exclusive deals that
clash, and checks offers before they're signed. It replaces the Python reader in
legacy/rights_codes.py, which knows only today's regions. That module's `write_deal` still writes
the lines.

Build it with `stet release -o out/rights`, which needs Python 3.11 or later and a C compiler. Ship
all of out/.

    $ out/rights available example --title "Winter Tides" --on 2027-01-09
    Available from 2027-01-09, as languages | countries | editions

    Winter Tides
      ALL ex (NORDIC, es, pt) | WORLD | ALL
      NORDIC | WORLD | PRINT
      es, pt | WORLD ex (LATAM ex (BR)) | ALL

    $ out/rights available example --title "The Glass Orchard" --on 2027-01-09
    Available from 2027-01-09, as languages | countries | editions

    The Glass Orchard
      ALL | WORLD | ALL

    $ out/rights clashes example
    The Salt Road: S1 (Ashgrove) and S3 (Cedar Street) both hold en | GB | hardback on 2021-09-01

    $ out/rights check example
    N1 (Nord) for The Salt Road: blocked
      S2 (Birkenhaus, 2019-01-01..2028-12-31) holds de | DACH | PRINT
      N2 (Ost, 2030-01-01..) wants fr | CH | hardback
      free: fr | DACH | PRINT
      unblocked if it starts on 2029-01-01

    N2 (Ost) for The Salt Road: contested
      N1 (Nord, 2028-01-01..2035-12-31) wants fr | CH | hardback

    N3 (Sud) for Winter Tides: clear

    $ out/rights compare example
    S1: EU changed after signing. The old reader misses the countries GB and adds the countries HR.
    Unaffected and the same: 6. Affected by region changes: 1. Disagreements: 0.

| Command | What it does |
|-|-|
| `available FOLDER [--title TITLE] [--on DATE]` | Lists what's for sale from today, or from DATE, written in today's regions |
| `clashes FOLDER` | Names a right and a day for each pair of exclusive deals that overlap |
| `check FOLDER` | Says whether each offer can be signed, and what stands in its way |
| `expand FOLDER` | Prints each deal with its regions and nested exceptions spelled out |
| `compare FOLDER` | Runs the old reader too. The two have to agree unless a deal's regions have changed |
| `record FOLDER [--from DATE]` | Adds the edits in today's list to the history, for deals signed from today, or from DATE |

The exit code is 1 for a clash, an offer that isn't clear or a disagreement, 2 for bad input, a
refusal or a file that can't be read or saved, and 3 if output was lost.

## Checking offers
A deal or another offer *meets* an offer if they share a book, a right and a day, as for a clash, and
at least one of them is exclusive. Each offer gets the first verdict that applies.

| Verdict | Why |
|-|-|
| `blocked` | An exclusive deal meets it |
| `unknown title` | Its book is in neither deals.txt nor books.txt, so the title may be a typo |
| `contested` | A non-exclusive deal or another offer meets it |
| `clear` | Nothing meets it |

Whatever meets it gets a line, with the rights that they have in common. An exclusive deal `holds`
them, a non-exclusive deal `shares` them, and an offer `wants` them. A blocked offer is then told
which of its rights are `free`, or that `nothing is free`, and the earliest start that would unblock
it, if there is one. **Free means only that no exclusive deal holds the right on the offer's days.**
Somebody may still share it or want it, or hold it from a later day. Last come the notes on codes that
are no longer listed, which change no verdict: first those that the offer itself wants, and then
`available`'s notes on the deals.

`check` refuses to report if an ID is used twice among the deals and offers, if any of their titles
are near, or if today's list has edits that aren't recorded. With no offers, it prints `No offers.`

## The files
FOLDER has deals.txt, regions.txt and history.txt. It needs offers.txt for `check`, and may have a
books.txt. example/ has all five. Lines end with LF or CR LF. A line that starts with `#` and a space
is a comment. A file may be a link to another in the folder, but a link to a missing file is refused.

**deals.txt** has a deal on each line. Leave out the last day if the deal never ends, and write
`non-exclusive` if it isn't exclusive.

    # ID | title | buyer | signed | first day..last day | exclusive | languages | countries | editions
    S3 | The Salt Road | Cedar Street | 2021-04-20 | 2021-09-01.. | exclusive | en | WORLD ex (EU ex (MT), ANZ) | ALL ex (audio)

The last three fields are shorthand: codes and regions with commas between them, each of which may
have exceptions in `ex (…)`. So S3 has the world apart from the EU and ANZ, but does have Malta.

A deal names its book by title, and case, spaces and the style of quotation marks and dashes don't
matter. Titles that otherwise differ only in punctuation or accents are *near*, as `L'Été` and
`L'Ete` are. The files can't say whether those are one book, so `available` and `clashes` name them
all, print no report and exit with 2. Spell them alike or, if they're different books, add a word
such as the author's name. **Any other typo still makes a second book,** which offers what the first
has sold. That includes `L` for `Ł` and `O` for `Ø`, whose strokes don't count as accents.

A title is printed with a space for a tab, and without other control characters or direction marks,
so you can paste it into a new deal. A title with nothing visible in it is refused.

**offers.txt** has the same form, and each offer is read as a deal with its signing date would be.
Only `check` reads it. Once an offer is signed, move its line to deals.txt.

**books.txt** has a title on each line, for books that have no deal yet. Only `available` and `check`
read it, and they refuse a line with a `|` in it.

    # Spring list
    The Glass Orchard

`available` lists these new books after the others, in the file's order and spelling, and `check`
takes offers for them. A title that's the same book as a deal's, or as an earlier line's, changes
nothing, so you can leave it there after the first sale. If a new book's title is near a deal's,
`available` names both, prints no report and exits with 2, since it would otherwise offer what that
deal has sold.

**regions.txt** is today's list. `languages ALL`, `countries WORLD` and `editions ALL` list the
codes, and the other lines group them. Edit it as you like, and then run `record`.

    countries DACH = AT CH DE
    editions PRINT = hardback paperback

**history.txt** has the same lines, each after the date from which it's in force. Deals are read
with this file alone. `record` starts it and adds to it, and refuses an edit that would change a
deal on file. That includes dropping a code that its `WORLD` or `ALL` could clash over. Write in past
definitions by hand, knowing that those do change older deals.

    2013-07-01 countries DACH = AT CH DE

When `record` refuses for a deal, it gives two ways out. If the deal was signed under the old regions,
give a later `--from`, which leaves it with the old ones. If it was signed under the new ones, copy
the lines in the message to the end of history.txt, which applies them to every deal signed from
their date.

Rows are always written in today's regions. If a region's last definition starts after the report's
date, `available` says so at the top. Spell that region out in a deal that's signed before then, or
the deal gets its old members.

**Successors are never worked out.** If GB is renamed UK, a deal for `GB` doesn't hold UK, and a deal
for `WORLD ex (GB)` does. `available` has a note for each, so that you can check the contract.
`check` has one for an offer that wants GB. If `mass-market` is folded into `paperback`, a deal for
`ALL ex (paperback)` gets the note too. One for plain `ALL` needs none, since it holds any successor.

## Limits
- **`SD = SD SS` doesn't reach the regions that had SD.** With that line in the history, an old deal
  for `SD` holds SS, but one for `AFRICA`, then `EG SD`, doesn't, and gets no note. Add SS to those
  definitions too.
- **`available` doesn't warn of a code that's still a region.** If `SD = SD SS` is retired from a later
  day, a deal for `SD` that's signed before then still takes in SS, which may be sold.
- **A non-exclusive deal's dropped codes get no note.** If it has GB, which is renamed UK, an exclusive
  offer for UK is `clear`.
- **An offer has the regions of its signing date, so keep that date current.** One that's dated before
  an edit to its regions may be `clear`, though it would be `blocked` if it were signed today.
- **A link out of the folder is refused,** so two offices can't share a file that way.

## What's proved
The numbers are those of the rules in NOTES.md, and src/rules.stet has the claims for 1, 2, 4, 5, 10
and 11. The proofs are about runs that finish. They rely on three jobs that are only tested: parsing a
field of shorthand, parsing a line of regions.txt or history.txt, and deciding which titles are one
book or near.

**Dropped codes are a special case.** In `clashes` and `check`, a deal's `WORLD` or `ALL` leaves out a
code that was dropped before signing and hasn't been listed since, unless the deal has it by another
name. The proofs of rules 4, 5 and 10 allow for that. That of rule 3 doesn't cover it, so editing
today's list can add or remove a clash over such a code. `record` never removes one, as below.

- **No line is skipped (7).** Each line of deals.txt or offers.txt that isn't blank or a one-line
  comment becomes a deal or an offer with that line's fields, or else the file is refused. Each
  such line of books.txt becomes a title, and the other two files give as many definitions as they
  have such lines. That a good file is accepted is only tested, and so is which characters a title
  loses as it's read.
- **A deal covers just what its shorthand meant on its signing date (3),** by the history's
  definitions for that date. Today's list plays no part. `WORLD` and `ALL` mean every code, even one
  that's listed later. A well-formed deal is refused just when the history can't explain one of its
  names.
- **Later definitions keep an older deal (3).** If definitions are added with a date after a deal
  was signed, a deal that could be read still can, and it covers the same rights.
- **A book's rows offer just its unsold rights (1, 2).** Those are the rights on today's list that no
  exclusive deal for the book holds on or after the report's date. A region in a row means what
  today's list says. The step from a row's codes to its shorthand is checked on every run, as below.
- **A deal's dropped codes are all found (13).** The codes that are worked out for its note have each
  dropped code that it could clash over, in any field that lacks a code on today's list. That they
  have no others, and that the note is printed, are only tested.
- **Each book is listed once (12)** if it has a deal or a line in books.txt, unless `--title` names
  another, and no other book is listed. Their order, and which spelling is shown, are only tested.
- **Every clash is real (4).** It has two different exclusive deals for one book, and a country,
  language, edition and date that both cover.
- **No clash is missed (5)** over a code that's on today's list or was ever in the history. A renamed
  code counts as another code, and just gets a note.
- **Near titles stop the report (8).** No rows or clashes are worked out if two deals have near
  titles, whatever their dates and terms, and whichever title was asked for. No rows are worked out
  if a new book's title is near a deal's, either.
- **Clear offers can all be signed (10).** No deal or other offer for the book has a right of a
  clear offer on one of its days, unless neither is exclusive. That's over the same codes as in rule
  5. No verdicts are worked out if a deal and an offer have the same ID, or any of their titles are
  near.
- **Each offer gets the verdict in the table above,** and everything that meets it is found, and
  nothing else.
- **A blocked offer's listed rights are held or free, and never both (11).** The free ones are just
  its rights on today's list that no exclusive deal for the book has on any of its days. The day that
  would unblock it is the first of its days on which all the deals that block it have ended.
- **`available` writes every row under its title, and `clashes` a line for each clash,** with any
  control characters replaced. What a clash's line says is only tested, and so is the whole text of
  `check`'s report, including the verdicts and rights that it shows.
- **After a report, the exit code is 0 only if there's no clash,** or for `check`, if every offer is
  clear. That a refusal exits with 2 is only tested. That lost output exits with 3 has no proof or test.
- **books.txt is skipped only if nothing has that name,** not even a link.
- **Only `record` changes a file,** and the history that it works out begins with all of the old one.

## What's checked on every run
It's proved that whatever passes these two checks is as described. That a right answer passes is only
tested.
- Each piece of shorthand in an availability list or in `check`'s report is read back, and has to
  give just the codes on today's list that it was made from.
- Before `record` saves (9), each deal that the old history can read has to cover the same rights
  with the new one, as `expand` shows them, and keep each right that it could clash over. In any other
  deal, each name that had a meaning has to keep it. That such a deal's `WORLD` or `ALL` loses no code,
  that the check gets every deal on file, and that the checked history is the one that's saved, are
  only tested.

## What's only tested
- Parsing shorthand and regions, on examples and on generated shorthand.
- Matching titles, on examples and on every space, invisible character, quotation mark, dash and
  cased letter in Unicode. Telling which are near, on every punctuation mark, accent and accented
  letter, and on random offices in test/titles.py.
- Rule 14. test/pasting.py pastes back what each command prints, for titles with every character in
  Unicode.
- Rule 6, the comparison and all of the Python. Both readers get random deals, and a line with each
  of about 3,500 typing slips.
- Which lines `record` adds or shows in a refusal, and saving them. The tests kill it as it saves, and
  run other commands beside it.
- The lines of `check`'s report and their order, and its refusal of edits that aren't recorded.
- That a new book's row is written as `ALL | WORLD | ALL`.
- Links. test/links.py gives each command good and bad ones for each file that it reads.
- Reading the command line, choosing the files and today's date, the headings and notes, and what
  `expand` prints.

test/model.py checks every command of the built program against a slow model, on random offices that
add and drop codes and retire regions. It also sells each row that's offered, and signs each offer
that's clear, which must make no clash. test/large.py runs 40,000 deals, 10,000 offers and 40,000
titles, where each command takes about three seconds or less, and checks that sixty more regions
don't slow `available` much.
