# files: legacy/rights_codes.py
