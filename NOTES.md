# Notes

## Rules that must always hold
1. A right covered by a current exclusive deal is never listed as available.
2. A right that no such deal covers is always listed, so no sale is missed.
3. Editing today's region list never changes an older deal.
4. Every reported clash names a specific country, language, edition and date that both deals cover.
5. No clash between two exclusive deals goes unreported.
6. A deal whose regions haven't changed since signing reads just as it did in the old reader.
7. A line that can't be understood stops the report. It is never skipped or guessed at.
8. Punctuation or an accent in a title never gets a sold right listed as available, or a clash missed.
9. `record` never changes a deal on file, or makes a clash disappear.
10. All the offers that `check` calls clear can be signed together, and none then overlaps anyone's exclusive rights, or sells as exclusive what someone shares.
11. Each right of a blocked offer that's on today's list is either held or free, and never both.
12. A book is listed only once, however many lines name it.
13. `available` notes each dropped code that a current exclusive deal could clash over, unless it holds every possible successor.
14. A printed title, pasted back, names the same book.

## Other rules
These are the ones that neither SPEC.md nor README.md gives.

### Reading the files
- A comment or a line of books.txt stops the report if it has any line break but LF or CR LF in it, since that could hide the lines after it. So does a line with only invisible characters, such as a no-break space, and a file that's there but can't be read.
- A comment may have a `|` in it, even in books.txt. There, `#Girlboss` is a title.
- Names are case-sensitive, and are made of ASCII letters, digits, `-` and `_`.
- Shorthand nests at most 200 levels deep. An exception that removes nothing is allowed. So is a deal whose exceptions leave nothing, and `expand` shows `nothing`.
- Each deal's ID is used once. A deal may name any code that the history has ever listed, but only a region that was defined on its signing date.
- The history's lines may be in any order. Of two for one region and date, the later line counts.
- "Today" is the date in the machine's time zone.

### Titles
- Titles are one book if they differ only in case, spaces (`Now Here` and `Nowhere`), invisible characters, the encoding of an accent, the form of a character (`ﬁ` and `fi`, `１` and `1`), the dot on an i, or the kind or number of apostrophes, quotation marks or dashes in one place. `《` counts as a quotation mark, and `~` as a dash.
- For near titles, punctuation is what Unicode classes as such, including `&` and `#`, and whatever counts as a quotation mark or a dash. An accent is a mark from U+0300 to U+036F, typed apart or as part of its letter. Other marks and symbols make separate books, as in `Maths+`. The iota under a Greek letter is an accent, but its capital is a letter, so `ᾠδή` is near both `ωδη` and `ΩΙΔΗ`.
- A title in books.txt is set against every deal's, even an ended or non-exclusive one. `available` names each line that's near a deal's title, but `check` refuses only if an offer has that title, since no other verdict depends on it. Two new books with near titles are both listed until one has a deal, and an offer whose title is only near a new book's is an `unknown title`.
- A title with only spaces and invisible characters stops every command that reads it, though the old reader takes it. Rule 6 is about the lines that are accepted.
- A printed title has no line breaks either. In an ID or a buyer, those, tabs, other control characters and direction marks are all printed as `�`.

### `available`
- An exclusive deal is current until its last day has passed, even if it hasn't started or was signed after `--on`, since its rights are sold. A non-exclusive deal never makes a right unavailable.
- `--title` refuses a title that's in neither deals.txt nor books.txt, since it may be a typo.
- While today's list has edits that aren't recorded, `available` says so after its heading, and `clashes` after its clashes. Next, `available` notes the regions whose last definition starts later, in the order of regions.txt and whether or not a row uses them. `WORLD` and `ALL` get no such note.
- Under each book, the deals that haven't ended get their notes, in the order of the deals. A non-exclusive deal's note gives its days, and an exclusive deal's are about dropped codes.

### `clashes`
- Each pair of clashing deals gets one line, with their first shared day and the first shared codes in the history's order and then today's. Clashes that are wholly in the past are reported too.
- A clash has to name a code that's on today's list, even if it isn't recorded, or one that the history has ever listed. So `ALL ex (PRINT)` and `ALL ex (DIGITAL)` clash only once an edition outside both is listed, though listing it changes neither deal. And `clashes` stops if it can't read today's list.

### `check`
- Only an offer's own days count, and never today's date. Clashes among the deals on file don't count either. Rule 10 is about overlaps that `clashes` would report, were both sides exclusive deals.
- Under an offer, the deals that meet it come in their order, and then the offers, even blocked ones. Each line has all the rights that the two could clash over: in each field, the codes on today's list as `available` writes them, and then the dropped ones in `expand`'s order. Those are bare codes, even if a region has since taken the name.
- The day that would unblock an offer keeps its last day, and it may still be contested then. No day comes after 9999-12-31.
- Unrecorded edits are refused before any deal or offer is read, since an offer may name a new region. Every refusal applies even if there are no offers.

### Notes on dropped codes
- A deal *holds* the dropped codes that it could clash over, except in a field whose `WORLD` or `ALL` leaves out no code on today's list. It *leaves out* those that `expand` shows in `WORLD ex (…)` or `ALL ex (…)`. Both come field by field, and those from `WORLD` or `ALL` are in `expand`'s order. No note changes an exit code.
  - `available` notes what each current exclusive deal holds, and then what it leaves out.
  - `clashes` notes only what an exclusive deal holds, with the deals that could clash with it over a successor.
  - `check` notes what an offer would hold as what it *wants*, whatever its dates, terms and verdict, and not what it leaves out. It then gives `available`'s notes for each of the book's exclusive deals that shares a day with the offer, even one that has ended or doesn't meet it.

### `record`
- A region that has left today's list is retired, so later deals can't name it. `record` doesn't read offers, so it may change what one means.
- The history announces no future changes. A definition that today's list doesn't have yet makes the list look edited, and `record` either refuses or, from that date, undoes it.
- A definition that's already in the history is never backdated. `record` notes each region whose last definition starts after the date that was asked for.
- `record` refuses in two cases.
  - The history has a later definition of a region that it would change. It then says only "Give a later --from", and offers no lines to copy, since that definition would override them.
  - A deal would change, even one that's ended, is non-exclusive or has no clash yet. It can't tell a deal that was written with the edit from an older one, so it names the first in the file, and shows every line that it would have added. Dropping a code changes any deal signed from that day that has it only through `WORLD` or `ALL`. A deal that can't be read yet, for a typo or a new region, has to keep its other names, and in a field that can't be read even with the edit, `WORLD` or `ALL` counts as having every code.
