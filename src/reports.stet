// Words every line of the reports, and the refusals that take several lines.
import time { Date }
import ./books { NearTitles, title_key }
import ./clash_list { DoubleSale }
import ./comparison { Difference, Finding }
import ./deals { Deal }
import ./entries { Expansion, Period }
import ./history { Definition }
import ./market { Market }
import ./meetings { Meeting }
import ./offer_check { Assessment, Verdict }
import ./recording { Refusal, Update }
import ./regions { Kind, Region }
import ./rights { Rights }
import ./rights_list { Listing }
import ./scope { Scope }
import ./successors { Doubt }

// ---- Notes that several commands give

fn unrecorded_note(unrecorded: [Region]) -> List<Text> {
  if unrecorded.is_empty() { return [] }
  names = unrecorded.map(region => region.name)
  ["note: no deal follows the edits to {names.join(", ")} until you run `rights record`"]
}

fn later_note(definition: Definition, advice: Str) -> Text {
  region = definition.region
  "note: the last definition of {region.kind.name} {region.name} applies only from"
    + " {definition.since}. {advice}"
}

// Notes the dropped codes that a deal holds, or an offer wants.
fn successor_note(deal: Deal, verb: Str) -> List<Text> {
  codes = deal.dropped_held()
  if codes.is_empty() { return [] }
  [
    "{deal.contract.id} {verb} {codes.join(", ")}, no longer listed."
      + " Check any successor before you sell it",
  ]
}

fn left_out_note(deal: Deal) -> List<Text> {
  codes = deal.dropped_left_out()
  if codes.is_empty() { return [] }
  [
    "{deal.contract.id} leaves out {codes.join(", ")}, no longer listed."
      + " Check whether a successor is still for sale",
  ]
}

// A code that was renamed or split leaves successors that look unsold if an exclusive deal holds
// it, and sold if the deal leaves it out.
fn dropped_code_notes(deal: Deal) -> List<Text> {
  successor_note(deal, "holds") + left_out_note(deal)
}

pub fn near_titles(near: NearTitles) -> List<Text> {
  sets = near.sets.map(set => set.map(book => "\"{book.title}\" ({book.source})").join(", "))
  ["the titles on each line differ only in punctuation or accents, so they may be one book:"]
    + sets.map(set => "  {set}")
    + ["Spell them alike or, if they are different books, add a word such as the author's name."]
}

// ---- available

// `later` has the definitions that aren't in force yet on `day`.
pub fn heading(day: Date, unrecorded: [Region], later: [Definition]) -> List<Text> {
  first: List<Text> = ["Available from {day}, as languages | countries | editions"]
  first
    + unrecorded_note(unrecorded)
    + later.map(definition => later_note(definition, "Spell it out in a deal signed earlier"))
}

// What a seller should know about a book's deals, beyond the rights that they take off the list.
fn listing_notes(listing: Listing) -> List<Text> {
  listing.unended.flat_map(deal => {
    contract = deal.contract
    if contract.is_exclusive {
      dropped_code_notes(deal)
    } else {
      ["{contract.id} is non-exclusive, and runs {contract.period}"]
    }
  })
}

pub fn listing_lines(listing: Listing) -> List<Text> {
  // After a blank line and the title, each row has a line, in the heading's order of fields.
  claim result.size == 2 + max(listing.rows.size, 1) + listing_notes(listing).size
    and result[..2] == ["", listing.title]
  claim every at, row in listing.rows {
    result[2 + at] == "  {row.languages} | {row.countries} | {row.editions}"
  }

  claim if listing.rows.is_empty() { result[2] == "  nothing is available" }
  claim every at, note in listing_notes(listing) {
    result[2 + max(listing.rows.size, 1) + at] == "  note: {note}"
  }

  rows: List<Text> = if listing.rows.is_empty() {
    ["  nothing is available"]
  } else {
    listing.rows.map(row => "  {row}")
  }

  ["", listing.title] + rows + listing_notes(listing).map(note => "  note: {note}")
}

// ---- clashes

pub fn clash_line(sale: DoubleSale) -> Text {
  DoubleSale { title, first, second, overlap } = sale
  right = overlap.right
  "{title}: {first.id} ({first.buyer}) and {second.id} ({second.buyer}) both hold"
    + " {right.language} | {right.country} | {right.edition} on {overlap.day}"
}

pub fn clash_lines(sales: [DoubleSale]) -> List<Text> {
  if sales.is_empty() { ["No clashes."] } else { sales.map(sale => clash_line(sale)) }
}

fn doubt_line(doubt: Doubt) -> Text {
  "note: {doubt.title}: {doubt.id} holds {doubt.codes.join(", ")}, no longer listed."
    + " Check any successor against {doubt.rivals.join(", ")}"
}

// What may hide a clash.
pub fn clash_notes(unrecorded: [Region], doubts: [Doubt]) -> List<Text> {
  unrecorded_note(unrecorded) + doubts.map(doubt => doubt_line(doubt))
}

// ---- check

table verdict_words(verdict: Verdict) -> Str {
  :blocked       => "blocked"
  :unknown_title => "unknown title"
  :contested     => "contested"
  :clear         => "clear"
}

fn meeting_line(meeting: Meeting, offer: Deal, market: Market, known: Rights) -> Text {
  rival = meeting.rival.contract
  shared = market.describe(meeting.shared_rights(offer, known))
  "{rival.id} ({rival.buyer}, {rival.period}) {meeting.role.name} {shared}"
}

// The notes on an exclusive deal go under each offer for its book that shares a day with it.
data DealNotes { period: Period, notes: List<Text> }

fn notes_by_book(on_file: [Deal]) -> Map<Text, List<DealNotes>> {
  var by_book = Map<Text, List<DealNotes>>()
  for deal in on_file {
    if not deal.contract.is_exclusive { continue }
    found = DealNotes { period: deal.contract.period, notes: dropped_code_notes(deal) }
    if found.notes.is_empty() { continue }
    by_book.get_or_insert(title_key(deal.contract.title), []).push(found)
  }

  by_book
}

fn offer_notes(offer: Deal, by_book: Map<Text, List<DealNotes>>) -> List<Text> {
  var notes = successor_note(offer, "wants")
  for deal in by_book.get(title_key(offer.contract.title)) else [] {
    if deal.period.first_shared_day(offer.contract.period) is not none { notes.extend(deal.notes) }
  }

  notes
}

fn offer_block(assessment: Assessment, notes: [Text], market: Market, known: Rights) -> List<Text> {
  offer = assessment.offer
  var details = assessment.meetings.map(meeting => meeting_line(meeting, offer, market, known))
  for row in assessment.free { details.push("free: {row}") }
  if assessment.verdict == :blocked and assessment.free.is_empty() {
    details.push("nothing is free")
  }

  if assessment.unblocked_on is some(day) { details.push("unblocked if it starts on {day}") }
  for note in notes { details.push("note: {note}") }

  contract = offer.contract
  ["{contract.id} ({contract.buyer}) for {contract.title}: {verdict_words(assessment.verdict)}"]
    + details.map(line => "  {line}")
}

pub fn offer_lines(
  assessments: [Assessment],
  on_file: [Deal],
  market: Market,
  known: Rights,
) -> List<Text> {
  if assessments.is_empty() { return ["No offers."] }
  by_book = notes_by_book(on_file)
  blocks = assessments.map(assessment => {
    offer_block(assessment, offer_notes(assessment.offer, by_book), market, known)
  })

  blocks.join([""])
}

// ---- expand

fn code_list(codes: Set<Text>) -> Text { codes.keys().sorted().join(", ") }

fn spelled_out(covered: Scope, kind: Kind) -> Text {
  match covered {
    :only(codes) if codes.is_empty() => "nothing"
    :only(codes) => code_list(codes)
    :all_but(codes) if codes.is_empty() => "{kind.everything}"
    :all_but(codes) => "{kind.everything} ex ({code_list(codes)})"
  }
}

// Returns the deal's line with its regions and nested exceptions spelled out.
pub fn expanded(deal: Expansion) -> Text {
  scopes = Kind.all.map(kind => spelled_out(deal.scope(kind), kind))
  "{deal.contract} | {scopes.join(" | ")}"
}

// ---- compare

fn describe(difference: Difference) -> Text {
  match difference {
    :refuses(reason) => "refuses it ({reason})"
    :misreads(contract) => "reads it as {contract}"
    :misses(kind, codes) => "misses the {kind.name} {codes.join(", ")}"
    :adds(kind, codes) => "adds the {kind.name} {codes.join(", ")}"
  }
}

fn finding_line(finding: Finding) -> Text {
  cause = if finding.is_disagreement() {
    "DISAGREEMENT"
  } else {
    "{finding.changed_names.join(", ")} changed after signing"
  }

  effect = if finding.differences.is_empty() {
    "still agrees"
  } else {
    finding.differences.map(describe).join(" and ")
  }

  "{finding.id}: {cause}. The old reader {effect}."
}

pub fn comparison(findings: [Finding]) -> List<Text> {
  notable = findings.filter(finding => finding.is_affected() or finding.is_disagreement())
  disagreements = notable.count(finding => finding.is_disagreement())
  summary = "Unaffected and the same: {findings.size - notable.size}."
    + " Affected by region changes: {notable.size - disagreements}. Disagreements: {disagreements}."
  notable.map(finding_line) + [summary]
}

// ---- record

pub fn not_recorded(refusal: Refusal) -> List<Text> {
  match refusal {
    :superseded(name) => ["the history has a later definition of {name}. Give a later --from"]
    // Only the contract can say which regions the deal was signed under.
    :would_change(deal, since, lines) => [
      "that would change {deal.id}, which was signed on {deal.signed}.",
      "If it was signed under the old regions, give a later --from, which leaves it with the old"
        + " ones.",
      "If it was signed under the new ones, add these lines to history.txt by hand, which applies"
        + " them to every deal signed from {since}:",
    ] + lines
  }
}

pub fn recorded(update: Update) -> List<Text> {
  notes = update.later.map(definition => later_note(definition, "To backdate it, edit history.txt"))
  if not update.added.is_empty() { return update.added + notes }
  if notes.is_empty() { ["The history is up to date."] } else { ["Nothing was added."] + notes }
}
