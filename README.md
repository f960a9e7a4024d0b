# Foreign Rights Shorthand Reader

Before a book fair, a publisher's rights manager needs to know which languages, countries and
editions of each book are still unsold. Past deals say that in shorthand, such as `WORLD ex (EU)`,
and a region such as the EU has had different members over the years.

`rights` is a command that reads each deal with the regions that were in force when it was signed.
It lists what's still for sale, finds exclusive deals that clash, and checks offers before they're
signed. It replaces the Python reader in legacy/rights_codes.py, which knows only today's regions.
That module's `write_deal` still writes the deals' lines.

## Listing what's for sale
Build the program with `stet release -o out/rights`, which needs Python 3.11 or later and a C
compiler. To install it somewhere else, copy all of out/.

An office keeps its files in one folder, and example/ is such a folder. Its deals for Winter Tides
have sold Spanish and Portuguese in Latin America apart from Brazil, and the Nordic languages in
digital editions. This command lists the rest. Each row stands for every combination of its
languages, countries and editions, and is written in today's regions.

    $ out/rights available example --title "Winter Tides" --on 2027-01-09
    Available from 2027-01-09, as languages | countries | editions

    Winter Tides
      ALL ex (NORDIC, es, pt) | WORLD | ALL
      NORDIC | WORLD | PRINT
      es, pt | WORLD ex (LATAM ex (BR)) | ALL

A book that has no deal yet has everything for sale. Leave out `--title` to list every book, and
`--on` to list from today.

    $ out/rights available example --title "The Glass Orchard" --on 2027-01-09
    Available from 2027-01-09, as languages | countries | editions

    The Glass Orchard
      ALL | WORLD | ALL

## The other commands
`clashes` finds a right that has been sold twice, `check` says whether the offers can be signed, and
`compare` shows where the old reader gets a deal wrong.

    $ out/rights clashes example
    The Salt Road: S1 (Ashgrove) and S3 (Cedar Street) both hold en | GB | hardback on 2021-09-01

    $ out/rights check example
    N1 (Nord) for The Salt Road: blocked
      S2 (Birkenhaus, 2019-01-01..2028-12-31) holds de | DACH | PRINT
      N2 (Ost, 2030-01-01..) wants fr | CH | hardback
      free: fr | DACH | PRINT
      unblocked if it starts on 2029-01-01

    N2 (Ost) for The Salt Road: contested
      N1 (Nord, 2028-01-01..2035-12-31) wants fr | CH | hardback

    N3 (Sud) for Winter Tides: clear

    $ out/rights compare example
    S1: EU changed after signing. The old reader misses the countries GB and adds the countries HR.
    Unaffected and the same: 6. Affected by region changes: 1. Disagreements: 0.

| Command | What it does |
|-|-|
| `available FOLDER [--title TITLE] [--on DATE]` | Lists what's for sale from today, or from DATE, written in today's regions |
| `clashes FOLDER` | Names a right and a day for each pair of exclusive deals that overlap |
| `check FOLDER` | Says whether each offer can be signed, and what stands in its way |
| `expand FOLDER` | Prints each deal with its regions and nested exceptions spelled out |
| `compare FOLDER` | Runs the old reader too. The two have to agree unless a deal's regions have changed |
| `record FOLDER [--from DATE]` | Adds the edits in today's list to the history, for deals signed from today, or from DATE |

The exit code is 1 for a clash, an offer that isn't clear or a disagreement, 2 for bad input, a
refusal or a file that can't be read or saved, and 3 if output was lost.

## Checking offers
A deal or another offer *meets* an offer if they share a book, a right and a day, as for a clash, and
at least one of them is exclusive. Each offer gets the first verdict that applies.

| Verdict | Why |
|-|-|
| `blocked` | An exclusive deal meets it |
| `unknown title` | Its book is in neither deals.txt nor books.txt, so the title may be a typo |
| `contested` | A non-exclusive deal or another offer meets it |
| `clear` | Nothing meets it |

Whatever meets it gets a line, with the rights that they have in common. An exclusive deal `holds`
them, a non-exclusive deal `shares` them, and an offer `wants` them. A blocked offer is then told
which of its rights are `free`, or that `nothing is free`, and the earliest start that would unblock
it, if there is one. **Free means only that no exclusive deal holds the right on the offer's days.**
Somebody may still share it or want it, or hold it from a later day. Last come the notes on dropped
codes, which are described below and change no verdict.

`check` refuses to report if an ID is used twice among the deals and offers, if any of their titles
are near, or if today's list has edits that aren't recorded. With no offers, it prints `No offers.`

## The files
FOLDER has deals.txt, regions.txt and history.txt. It needs offers.txt for `check`, and may have a
books.txt. example/ has all five. Lines end with LF or CR LF. A line that starts with `#` and a space
is a comment. A file may be a link to another in the folder, but a link to a missing file is refused.

**deals.txt** has a deal on each line. Leave out the last day if the deal never ends, and write
`non-exclusive` if it isn't exclusive.

    # ID | title | buyer | signed | first day..last day | exclusive | languages | countries | editions
    S3 | The Salt Road | Cedar Street | 2021-04-20 | 2021-09-01.. | exclusive | en | WORLD ex (EU ex (MT), ANZ) | ALL ex (audio)

The last three fields are shorthand: codes and regions with commas between them, each of which may
have exceptions in `ex (…)`. So S3 has the world apart from the EU and ANZ, but does have Malta.
`WORLD` and `ALL` take in every code, even one that's listed later. Any other name keeps the members
that it had on the signing date.

A deal names its book by title, and case, spaces and the style of quotation marks and dashes don't
matter. Titles that otherwise differ only in punctuation or accents are *near*, as `L'Été` and
`L'Ete` are. The files can't say whether those are one book, so `available` and `clashes` name them
all, print no report and exit with 2, whatever the deals' dates and terms and whichever title you
asked for. Spell them alike or, if they're different books, add a word such as the author's name.
**Any other typo still makes a second book,** whose list has what the first has sold. That includes
`L` for `Ł` and `O` for `Ø`, whose strokes don't count as accents.

A title is printed with a space for a tab, and without other control characters or direction marks,
so you can paste it into a new deal. A title with nothing visible in it is refused.

**offers.txt** has the same form, and each offer is read as a deal with its signing date would be.
Only `check` reads it. Once an offer is signed, move its line to deals.txt.

**books.txt** has a title on each line, for books that have no deal yet. Only `available` and `check`
read it, and they refuse a line with a `|` in it.

    # Spring list
    The Glass Orchard

`available` lists these new books after the others, in the file's order and spelling, and `check`
takes offers for them. A title that's the same book as a deal's, or as an earlier line's, changes
nothing, so you can leave it there after the first sale. If a new book's title is near a deal's,
`available` names both, prints no report and exits with 2, since it would otherwise list what that
deal has sold.

**regions.txt** is today's list. `languages ALL`, `countries WORLD` and `editions ALL` list the
codes, and the other lines group them. Edit it as you like, and then run `record`.

    countries DACH = AT CH DE
    editions PRINT = hardback paperback

**history.txt** has the same lines, each after the date from which it's in force. Deals are read
with this file alone. `record` starts it and adds to it, and refuses an edit that would change a
deal on file. That includes dropping a code that its `WORLD` or `ALL` could clash over. Write in past
definitions by hand, knowing that those do change older deals.

    2013-07-01 countries DACH = AT CH DE

When `record` refuses for a deal, it gives two ways out. If the deal was signed under the old regions,
give a later `--from`, which leaves it with the old ones. If it was signed under the new ones, copy
the lines in the message to the end of history.txt, which applies them to every deal signed from
their date.

Rows are always written in today's regions. If a region's last definition starts after the report's
date, `available` says so at the top. Spell that region out in a deal that's signed before then, or
the deal gets its old members.

## Dropped codes
A code is *dropped* once it has left today's list, and the reports call it "no longer listed". It
isn't for sale, but deals can still clash over it. The exception is a deal's `WORLD` or `ALL`, which
leaves out a code that was dropped before signing and hasn't been listed since, unless the deal also
names that code or a region that had it.

**Successors are never worked out.** If GB is renamed UK, a deal for `GB` doesn't hold UK, and a deal
for `WORLD ex (GB)` does. `available` has a note for each, so that you can check the contract.
`check` has one for an offer that wants GB. If `mass-market` is folded into `paperback`, a deal for
`ALL ex (paperback)` gets the note too. One for plain `ALL` needs none, since it holds any successor.

## Limits
- **`SD = SD SS` doesn't reach the regions that had SD.** With that line in the history, an old deal
  for `SD` holds SS, but one for `AFRICA`, then `EG SD`, doesn't, and gets no note. Add SS to those
  definitions too.
- **`available` doesn't warn of a code that's still a region.** If `SD = SD SS` is retired from a later
  day, a deal for `SD` that's signed before then still takes in SS, which may be sold.
- **Editing today's list can add or remove a clash over a dropped code,** since that list helps to
  decide which codes `WORLD` and `ALL` leave out. `record` never removes one.
- **A non-exclusive deal's dropped codes get no note.** If it has GB, which is renamed UK, an exclusive
  offer for UK is `clear`.
- **An offer has the regions of its signing date, so keep that date current.** One that's dated before
  an edit to its regions may be `clear`, though it would be `blocked` if it were signed today.
- **A link out of the folder is refused,** so two offices can't share a file that way.

## Speed
With 40,000 deals for 2,000 books and 10,000 offers, `available` and `compare` take about two
seconds, and the other commands take less. With 40,000 lines in books.txt as well, for 20,000 books
in all, `available` takes three to four seconds. test/large.py prints these times for your machine.

## What's proved, and what's only tested
Stet's prover has shown that the following hold for every input, in any run that finishes. The
proofs take for granted that shorthand and regions are parsed correctly, and that the right titles
are counted as one book or as near. For clashes and offers, `WORLD` and `ALL` leave out the dropped
codes that are described above.

- **No line is skipped.** Each line of deals.txt or offers.txt that isn't blank or a one-line comment
  becomes a deal or an offer with that line's fields, or else the file is refused. Each such line of
  books.txt becomes a title, and the other two files give as many definitions as they have such
  lines. books.txt is passed over only if nothing has that name, not even a link.
- **A deal's shorthand means what it did on the signing date,** by the history alone. A well-formed
  deal is refused just when the history can't explain one of its names. Adding definitions with a
  later date never changes that meaning, or gets the deal refused.
- **A book's rows have just its unsold rights.** Those are the rights on today's list that no
  exclusive deal for the book holds on or after the report's date. `available` writes every row
  under its title.
- **Each book is listed once** if it has a deal or a line in books.txt, unless `--title` names
  another. No other book is listed.
- **Every clash is real.** It has two different exclusive deals for one book, and a country,
  language, edition and date that both cover.
- **No clash is missed** over a code that's on today's list or was ever in the history, and each gets
  a line. A renamed code counts as another code.
- **The codes for a deal's "holds" note are all found.** They include each dropped code that it could
  clash over, in any field that lacks a code on today's list.
- **Near titles stop the report.** No rows or clashes are worked out if two deals have near titles,
  and no rows if a new book's title is near a deal's. No verdicts are worked out if any titles among
  the deals and offers are near, or if a deal and an offer have the same ID.
- **Each offer gets the verdict in the table above.** Everything that meets it is found, and nothing
  else.
- **Clear offers can all be signed.** No deal or other offer for the book has a right of a clear
  offer on one of its days, unless neither is exclusive. That's over the same codes as for clashes.
- **Each of a blocked offer's rights on today's list is held or free, and never both.** The free ones
  are just those that no exclusive deal for the book has on any of its days. The day that would
  unblock it is the first of its days on which all the deals that block it have ended.
- **After a report, the exit code is 0 only if there's no clash,** or for `check`, if every offer is
  clear.
- **Only `record` changes a file,** and the history that it works out begins with all of the old one.

Two things are checked on every run, and it's proved that whatever passes is as described.

- Each piece of shorthand in a list or in `check`'s report is read back, and has to give just the
  codes on today's list that it was made from.
- Before `record` saves, each deal that the old history can read has to cover the same rights with the
  new one, as `expand` shows them, and keep each right that it could clash over. In any other deal,
  each name that had a meaning has to keep it.

The rest is only tested.

- **Reading.** The tests cover parsing shorthand and regions, accepting a good file, following good
  and bad links, reading the command line, and choosing the files and today's date.
- **Titles.** They cover which titles are one book or near, which characters a title loses as it's
  read, and that a printed title names the same book when it's pasted back. For that they go through
  Unicode's spaces, invisible characters, punctuation, accents and letters.
- **What the reports say.** They cover the headings, the order and spelling of the books, a new book's
  row of `ALL | WORLD | ALL`, the words of a clash's line, and all that `expand` prints. They cover
  the whole text of `check`'s report, including the verdicts and rights that it shows, and that each
  note is printed and names no code that it shouldn't.
- **Refusals.** They cover that a refusal exits with 2, that `check` refuses edits that aren't
  recorded, and that a right answer passes the two checks above.
- **`record`.** They cover which lines it adds or shows in a refusal, that its check gets every deal on
  file, that the `WORLD` or `ALL` of a deal that can't be read yet loses no code, and that the
  checked history is the one that's saved. They also kill it as it saves, and run other commands
  beside it.
- **The old reader.** They cover `compare` and all of the Python, and that both readers agree on a deal
  whose regions haven't changed. Both get random deals, and a line with each of about 3,500 typing
  slips.

test/model.py also checks every command against a slow model, on random offices that add and drop
codes and retire regions. It sells each row that's listed and signs each offer that's clear, which
must make no clash. test/large.py checks that sixty more regions don't slow `available` much. That
lost output exits with 3 has no proof and no test.

## Changing the program
Run `stet prove` and `stet test --scripts` after a change. NOTES.md has the rules that must always
hold, and src/rules.stet proves the main ones from the lines of the files to the results.

src/office.stet reads the files. entries.stet parses a deal's line and expands it with the history,
and deals.stet makes it the `Deal` that `available`, `clashes` and `check` all use. Their answers
come from rights_list.stet, clash_list.stet and offer_check.stet, and reports.stet words them. The
tests that run a whole command are in src/command_tests/.
