"""The Python side of old_reader.stet."""

import rights_codes
from stet import OldDeal, Reading


def read_deals(regions, lines):
    today = rights_codes.read_regions(regions.removeprefix("\ufeff"))
    return [_read_deal(line, today) for line in lines]


def _read_deal(line, today):
    try:
        deal = rights_codes.read_deal(line, today)
    except rights_codes.ShorthandError as error:
        return Reading.refused(str(error))

    contract = " | ".join([
        deal.id,
        deal.title,
        deal.buyer,
        str(deal.signed),
        f"{deal.first_day}..{deal.last_day or ''}",
        "exclusive" if deal.is_exclusive else "non-exclusive",
    ])
    return Reading.accepted(
        OldDeal(contract, list(deal.languages), list(deal.countries), list(deal.editions))
    )
