# One title on each line. A book can stay here after its first sale.
Winter Tides
The Glass Orchard
