# Notes

## Open questions about the spec
- **Should `available` warn of a code that stays a region until after the report's date?** With `SD = SD SS` in the history, `record --from 2027-02-01` retires that definition from February. A row for `SD` that's sold in January still takes in SS, which may be sold. There's no note, since those are only for the regions in regions.txt.

## Rules that must always hold
1. A right covered by a current exclusive deal is never listed as available.
2. A right that no such deal covers is always listed, so no sale is missed.
3. Editing today's region list never changes an older deal.
4. Every reported clash names a specific country, language, edition and date that both deals cover.
5. No clash between two exclusive deals goes unreported.
6. A deal whose regions haven't changed since signing reads just as it did in the old reader.
7. A line that can't be understood stops the report. It is never skipped or guessed at.
8. Punctuation or an accent in a title never gets a sold right offered, or a clash missed.
9. `record` never changes a deal on file.
10. All the offers that `check` calls clear can be signed together, and none then overlaps anyone's exclusive rights, or sells as exclusive what someone shares.
11. Each right of a blocked offer that's on today's list is either held or free, and never both.
12. A book is listed only once, however many lines name it.
13. `available` notes each dropped code that a current exclusive deal could clash over, unless it holds every possible successor.
14. A printed title, pasted back, names the same book.
15. `record` never makes a clash disappear.

## Other rules
- An exclusive deal is current until its last day has passed, even if it hasn't started, since its rights are sold.
- A non-exclusive deal never makes a right unavailable, and never clashes.
- `WORLD` and `ALL` mean every code, whenever it's listed. Every other name keeps the members that it had at signing. So adding a code to today's list changes no deal, but can show that two older ones clash.
- Two deals don't clash over a code that nobody has listed yet, since a clash has to name one. `ALL ex (PRINT)` and `ALL ex (DIGITAL)` clash only once an edition outside both is listed.
- A line ends with LF or CR LF. A comment or a line of books.txt with any other kind of line break in it stops the report, since it could hide the lines after it.
- Names are case-sensitive, and are made of ASCII letters, digits, `-` and `_`.
- Shorthand nests at most 200 levels deep. An exception that removes nothing is allowed.
- The history's lines may be in any order. Of two for one region and date, the later line counts.
- The history announces no future changes. A definition that today's list doesn't have yet makes the list look edited, and `record` either refuses or, from that date, undoes it.
- A deal may name any code that the history has ever listed, but only a region that was defined on its signing date.
- Each deal's ID is used once. A deal whose exceptions leave nothing is accepted, and `expand` shows `nothing`.
- A deal names its book only by title. Titles are one book if they differ only in case, spaces (`Now Here` and `Nowhere`), invisible characters, the encoding of an accent, the form of a character (`ﬁ` and `fi`, `１` and `1`), the dot on an i, or the kind or number of apostrophes, quotation marks or dashes in one place. `《` counts as a quotation mark, and `~` as a dash. Any other difference makes two books. `--title` refuses a title that's in neither deals.txt nor books.txt, since it may be a typo.
- Wherever a title is printed, a tab is a space, and other control characters, line breaks and direction marks are left out. In an ID or a buyer, they're all printed as `�`.
- A deal or an offer whose title has only spaces and invisible characters stops every command that reads it, though the old reader takes it. Rule 6 is about the lines that are accepted.
- Two books' titles are near if they'd be one book without their punctuation and accents. Punctuation is what Unicode classes as such, including `&` and `#`, and whatever counts as a quotation mark or a dash. An accent is a mark from U+0300 to U+036F, typed apart or as part of its letter. Other marks and symbols make separate books, as in `Maths+` and `Øl`. Ended and non-exclusive deals count, and `--title` makes no difference.
- A title in books.txt is a new book unless it's the same book as a deal's, even an ended or non-exclusive one, or as an earlier line's. `available` lists new books after the others, in the file's order and spelling.
- In books.txt, `#Girlboss` is a title, since a comment needs a space after its `#`, and a comment may have a `|`. A line with only invisible characters, such as a no-break space, stops the report as it does in deals.txt. So does a books.txt that's there but can't be read, even if it's only a link to a missing file.
- `record` starts a history only if nothing is named history.txt. It refuses a link to a missing file.
- Two new books with near titles are both listed, since neither has sold anything. Once one has a deal, the other is refused.
- `available` refuses a new book whose title is near a deal's, whatever that deal's dates and terms, and names each such line. `check` refuses only if an offer has that title, since no other verdict depends on it. An offer whose title is only near a new book's is an `unknown title`.
- The iota under a Greek letter is an accent, but its capital is a letter. So `ᾠδή` is near both `ωδη` and `ΩΙΔΗ`.
- "Today" is the date in the machine's time zone. With `--on` in the past, deals that were signed later still hold their rights.
- The history names no successors. An old deal for `SD` covers `SS` only if the history defines `SD = SD SS` for its signing date. A renamed code is another code, so `available` offers the successor of a held code and `clashes` finds no clash, while `WORLD ex (GB)` holds GB's successor.
- Under each book, `available` has notes on the deals that haven't ended, in the order of the deals. It notes each non-exclusive deal. For an exclusive one, it notes the codes that it holds and that aren't on today's list, and then those that `expand` shows it leaving out of `WORLD` or `ALL`, in `expand`'s order. `clashes` has no note for the codes that are left out.
- In the notes, a field that `expand` shows as `WORLD ex (…)` or `ALL ex (…)` holds each dropped code that it could clash over, in `expand`'s order, but only if it leaves out a code on today's list. That goes for `available`, `clashes` and `check`, and for what an offer wants.
- Each pair of clashing deals gets one line, with their first shared day and the first shared codes in the history's order and then today's. Clashes that are wholly in the past are reported too.
- A clash may name a code that's on today's list, even if it isn't recorded, or one that the history has ever listed. So `clashes` stops if it can't read today's list.
- A deal's `WORLD` or `ALL` doesn't clash over a code that was dropped before signing and hasn't been listed since, unless the deal also names that code or a region that had it.
- `record` treats a region that has left today's list as retired, so later deals can't name it. It refuses a date before the latest definition of a region that it would change. If a deal can't be read yet, for a typo or a new region, `record` refuses to change any of its other names.
- Losing a code that it could clash over changes a deal, even one that's ended, is non-exclusive or has no clash yet. So `record` won't drop a code from a day on or before the signing of a deal that has it only through `WORLD` or `ALL`. In a field that can't be read even with the edit, those count as having every code.
- When the history has a later definition of a region, `record` says only "Give a later --from". It offers no lines to copy, since the later definition would override them.
- `record` can't tell a deal that was written with an unrecorded edit from an older one, so it refuses both. It names the first such deal in the file, and shows every line that it would have added.
- `record` never backdates a definition that's already in the history. It notes each region whose last definition starts after the date that was asked for.
- While today's list has edits that aren't recorded, `available` says so at the top, and `clashes` after its clashes.
- After its heading and any note on edits, `available` notes each region in regions.txt, apart from `WORLD` and `ALL`, whose last definition in the history starts after the report's date. They come in that file's order, whether or not a row uses them. No other report has them.
- `clashes` notes each exclusive deal that holds a code that has left today's list, as `available` would say, with the deals that could clash with it over a successor. A note doesn't change the exit code.
- An offer is read just as a deal with its signing date would be. Only `check` reads offers, so `record` may change what one means.
- A deal or another offer meets an offer if `clashes` would report the two, were both exclusive deals, unless neither is exclusive. Rule 10 is about overlaps in that sense. Clashes among the deals on file don't count.
- `check` looks only at an offer's own days, and never at today's date. So `free` means free on those days, even if `available` withholds the right for a deal that starts later (rule 1). A free right may still be shared or wanted.
- Under an offer, the deals that meet it come in their order, and then the offers, even blocked ones. Each line has all the rights that the two could clash over: in each field, the codes on today's list as `available` writes them, and then any others in `expand`'s order. Those others are bare codes, even if a region has since taken the name.
- The day that would unblock an offer is the earliest later first day on which no exclusive deal meets it, keeping its last day. It may still be contested then. No day comes after 9999-12-31.
- An offer's first note names the codes that it wants and that are no longer listed. They're those that `available` would say it holds, were it a current exclusive deal, so its own dates, terms and verdict don't matter. There's no note for the codes that it leaves out.
- An offer then gets `available`'s notes on codes that are no longer listed, for each of its book's exclusive deals that shares a day with it, even one that has ended or doesn't meet it. Notes change no verdict.
- `check` refuses unrecorded edits before it reads any deal or offer, since an offer may name a new region. Its refusals apply even if there are no offers.
