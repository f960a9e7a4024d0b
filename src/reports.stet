// Turns results into the lines that people read.
import ./books { NearTitles }
import ./clash_list { DoubleSale }
import ./comparison { Difference, Finding }
import ./entries { Expansion }
import ./history { Definition }
import ./recording { Refusal, Update }
import ./regions { Kind }
import ./scope { Scope }
import ./successors { Doubt }

fn code_list(codes: Set<Text>) -> Text { codes.keys().sorted().join(", ") }

fn spelled_out(covered: Scope, kind: Kind) -> Text {
  match covered {
    :only(codes) if codes.is_empty() => "nothing"
    :only(codes) => code_list(codes)
    :all_but(codes) if codes.is_empty() => "{kind.everything}"
    :all_but(codes) => "{kind.everything} ex ({code_list(codes)})"
  }
}

// Returns the deal's line with its regions and nested exceptions spelled out.
pub fn expanded(deal: Expansion) -> Text {
  scopes = Kind.all.map(kind => spelled_out(deal.scope(kind), kind))
  "{deal.contract} | {scopes.join(" | ")}"
}

pub fn clash_line(sale: DoubleSale) -> Text {
  DoubleSale { title, first, second, overlap } = sale
  right = overlap.right
  "{title}: {first.id} ({first.buyer}) and {second.id} ({second.buyer}) both hold"
    + " {right.language} | {right.country} | {right.edition} on {overlap.day}"
}

pub fn doubt_line(doubt: Doubt) -> Text {
  "note: {doubt.title}: {doubt.id} holds {doubt.codes.join(", ")}, no longer listed."
    + " Check any successor against {doubt.rivals.join(", ")}"
}

pub fn near_titles(near: NearTitles) -> List<Text> {
  sets = near.sets.map(set => set.map(book => "\"{book.title}\" ({book.source})").join(", "))
  ["the titles on each line differ only in punctuation or accents, so they may be one book:"]
    + sets.map(set => "  {set}")
    + ["Spell them alike or, if they are different books, add a word such as the author's name."]
}

fn describe(difference: Difference) -> Text {
  match difference {
    :refuses(reason) => "refuses it ({reason})"
    :misreads(contract) => "reads it as {contract}"
    :misses(kind, codes) => "misses the {kind.name} {codes.join(", ")}"
    :adds(kind, codes) => "adds the {kind.name} {codes.join(", ")}"
  }
}

fn finding_line(finding: Finding) -> Text {
  cause = if finding.is_disagreement() {
    "DISAGREEMENT"
  } else {
    "{finding.changed_names.join(", ")} changed after signing"
  }

  effect = if finding.differences.is_empty() {
    "still agrees"
  } else {
    finding.differences.map(describe).join(" and ")
  }

  "{finding.id}: {cause}. The old reader {effect}."
}

pub fn comparison(findings: [Finding]) -> List<Text> {
  notable = findings.filter(finding => finding.is_affected() or finding.is_disagreement())
  disagreements = notable.count(finding => finding.is_disagreement())
  summary = "Unaffected and the same: {findings.size - notable.size}."
    + " Affected by region changes: {notable.size - disagreements}. Disagreements: {disagreements}."
  notable.map(finding_line) + [summary]
}

pub fn not_recorded(refusal: Refusal) -> List<Text> {
  match refusal {
    :superseded(name) => ["the history has a later definition of {name}. Give a later --from"]
    // Only the contract can say which regions the deal was signed under.
    :would_change(deal, since, lines) => [
      "that would change {deal.id}, which was signed on {deal.signed}.",
      "If it was signed under the old regions, give a later --from, which leaves it with the old"
        + " ones.",
      "If it was signed under the new ones, add these lines to history.txt by hand, which applies"
        + " them to every deal signed from {since}:",
    ] + lines
  }
}

pub fn later_note(definition: Definition, advice: Str) -> Text {
  region = definition.region
  "note: the last definition of {region.kind.name} {region.name} applies only from"
    + " {definition.since}. {advice}"
}

pub fn recorded(update: Update) -> List<Text> {
  notes = update.later.map(definition => later_note(definition, "To backdate it, edit history.txt"))
  if not update.added.is_empty() { return update.added + notes }
  if notes.is_empty() { ["The history is up to date."] } else { ["Nothing was added."] + notes }
}
