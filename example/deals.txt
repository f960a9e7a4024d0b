# ID | title | buyer | signed | first day..last day | exclusive | languages | countries | editions
S1 | The Salt Road | Ashgrove | 2012-03-01 | 2012-06-01..2032-05-31 | exclusive | en | EU, ANZ | PRINT, ebook
S2 | The Salt Road | Birkenhaus | 2018-10-12 | 2019-01-01..2028-12-31 | exclusive | de | WORLD | ALL
S3 | The Salt Road | Cedar Street | 2021-04-20 | 2021-09-01.. | exclusive | en | WORLD ex (EU ex (MT), ANZ) | ALL ex (audio)
S4 | The Salt Road | Duna | 2016-10-20 | 2017-01-01..2024-12-31 | exclusive | es | WORLD | ALL
S5 | The Salt Road | Earshot | 2025-02-03 | 2025-03-01..2030-02-28 | non-exclusive | en | WORLD | audio
W1 | Winter Tides | Faro | 2023-10-18 | 2024-01-01..2031-12-31 | exclusive | es, pt | LATAM ex (BR) | ALL
W2 | Winter Tides | Granit | 2026-10-09 | 2027-09-01..2035-08-31 | exclusive | NORDIC | WORLD | DIGITAL
