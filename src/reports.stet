// Turns results into the lines that people read.
import ./deals { Deal }
import ./regions { Kind }
import ./scope { Scope }

fn code_list(codes: Set<Text>) -> Text { codes.keys().sorted().join(", ") }

fn spelled_out(covered: Scope, kind: Kind) -> Text {
  match covered {
    :only(codes) if codes.is_empty() => "nothing"
    :only(codes) => code_list(codes)
    :all_but(codes) if codes.is_empty() => "{kind.everything}"
    :all_but(codes) => "{kind.everything} ex ({code_list(codes)})"
  }
}

// Returns the deal's line with its regions and nested exceptions spelled out.
pub fn expanded(deal: Deal) -> Text {
  contract = deal.contract
  exclusivity = if contract.is_exclusive { "exclusive" } else { "non-exclusive" }
  scopes = Kind.all.map(kind => spelled_out(deal.scope(kind), kind)).join(" | ")
  "{contract.id} | {contract.title} | {contract.buyer} | {contract.signed} | {contract.period}"
    + " | {exclusivity} | {scopes}"
}
