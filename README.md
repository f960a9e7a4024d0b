# Foreign Rights Shorthand Reader

`rights` reads a publisher's deals, with the regions that were in force when each was signed. It
lists the languages, countries and editions that are still for sale, and finds exclusive deals that
clash. It replaces the Python reader in legacy/rights_codes.py, which knows only today's regions.
That module's `write_deal` still writes the lines.

Build it with `stet release -o out/rights`, which needs Python 3.11 or later and a C compiler. Ship
all of out/.

    $ out/rights available example --title "Winter Tides" --on 2027-01-09
    Available from 2027-01-09, as languages | countries | editions

    Winter Tides
      ALL ex (NORDIC, es, pt) | WORLD | ALL
      NORDIC | WORLD | PRINT
      es, pt | WORLD ex (LATAM ex (BR)) | ALL

    $ out/rights clashes example
    The Salt Road: S1 (Ashgrove) and S3 (Cedar Street) both hold en | GB | hardback on 2021-09-01

    $ out/rights compare example
    S1: EU changed after signing. The old reader misses the countries GB and adds the countries HR.
    Unaffected and the same: 6. Affected by region changes: 1. Disagreements: 0.

| Command | What it does |
|-|-|
| `available FOLDER [--title TITLE] [--on DATE]` | Lists what's for sale from today, or from DATE, written in today's regions |
| `clashes FOLDER` | Names a right and a day for each pair of exclusive deals that overlap |
| `expand FOLDER` | Prints each deal with its regions and nested exceptions spelled out |
| `compare FOLDER` | Runs the old reader too. The two have to agree unless a deal's regions have changed |
| `record FOLDER [--from DATE]` | Adds the edits in today's list to the history, for deals signed from today, or from DATE |

The exit code is 1 for a clash or a disagreement, 2 for bad input, a refusal or a file that can't be
read or saved, and 3 if output was lost.

## The files
FOLDER has three files, as example/ does. A line that starts with `#` and a space is a comment.

**deals.txt** has a deal on each line. Leave out the last day if the deal never ends, and write
`non-exclusive` if it isn't exclusive.

    # ID | title | buyer | signed | first day..last day | exclusive | languages | countries | editions
    S3 | The Salt Road | Cedar Street | 2021-04-20 | 2021-09-01.. | exclusive | en | WORLD ex (EU ex (MT), ANZ) | ALL ex (audio)

The last three fields are shorthand: codes and regions with commas between them, each of which may
have exceptions in `ex (…)`. So S3 has the world apart from the EU and ANZ, but does have Malta.

**regions.txt** is today's list. `languages ALL`, `countries WORLD` and `editions ALL` list the
codes, and the other lines group them. Edit it as you like, and then run `record`.

    countries DACH = AT CH DE
    editions PRINT = hardback paperback

**history.txt** has the same lines, each after the date from which it's in force. Deals are read
with this file alone. `record` starts it and adds to it, and refuses an edit that would change a
deal on file. Write in past definitions by hand, knowing that those do change older deals.

    2013-07-01 countries DACH = AT CH DE

## What's proved
These start from deals and regions that have been parsed.
- Nested exceptions expand to just the codes that they stand for.
- Each deal is counted with all the others for its title.
- The rights that are worked out as available are just those on today's list that no exclusive deal
  holds on that day or later.
- Every clash has a country, language, edition and date that both exclusive deals cover. No pair
  that shares a right on some day is missed, among the codes that the history lists.
- The definition that's picked for a date is the latest one to have started by then. Definitions
  that are added with a date after a deal was signed don't change what it covers.
- Only `record` changes a file.

## What's checked on every run
- Each piece of shorthand in an availability list is read back, and has to give just the codes that
  it was made from.
- Before `record` saves, every deal on file that the old history can read has to read the same with
  the new one.

## What's only tested
Parsing the files, matching the spellings of a title, looking a deal's names up by its signing date,
laying out the reports, the comparison and all of the Python. The tests also kill `record` as it
saves, and run other commands beside it. test/model.py checks the built program against a slow
model on random files, and test/large.py runs 40,000 deals, where each command takes about two
seconds or less.
