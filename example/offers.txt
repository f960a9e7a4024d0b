# ID | title | buyer | signed | first day..last day | exclusive | languages | countries | editions
N1 | The Salt Road | Nord | 2027-01-09 | 2028-01-01..2035-12-31 | exclusive | de, fr | DACH | PRINT
N2 | The Salt Road | Ost | 2027-01-09 | 2030-01-01.. | exclusive | fr | CH, FR | hardback
N3 | Winter Tides | Sud | 2027-01-09 | 2027-06-01..2034-05-31 | exclusive | pt | BR, PT | ALL
