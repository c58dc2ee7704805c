# Wood for the Next Violin

A violin workshop's HTTP service, on Postgres. It finds seasoned pieces of wood that are large enough for a pattern, clear of flaws and matched in appearance.
