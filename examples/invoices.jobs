year 2027

zone London
  offset +00:00
  change 2027-03-28 01:00 to +01:00
  change 2027-10-31 02:00 to +00:00

zone New_York
  offset -05:00
  change 2027-03-14 02:00 to -04:00
  change 2027-11-07 02:00 to -05:00

job export
  at 0 9 * * mon-fri
  in London
  takes 20m to 1h10m

job invoices
  at 0 5 * * mon-fri
  in New_York
  takes 15m
  after export within 6h
