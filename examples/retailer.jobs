# A retailer with a warehouse in London and a finance team in New York.
year 2027

zone London
  offset +00:00
  change 2027-03-28 01:00 to +01:00
  change 2027-10-31 02:00 to +00:00

zone New_York
  offset -05:00
  change 2027-03-14 02:00 to -04:00
  change 2027-11-07 02:00 to -05:00

job stock-import
  at 30 1 * * *
  in London
  takes 10m to 25m
  uses warehouse-db

job sales-export
  at 0 9 * * mon-fri
  in London
  takes 20m to 45m
  uses warehouse-db

job invoices
  at 0 5 * * mon-fri
  in New_York
  takes 15m to 30m
  uses ledger
  after sales-export within 6h

job month-close
  at 0 3 LW * *
  in New_York
  takes 1h30m to 3h
  uses ledger

job payroll
  at 0 18 30 * *
  in New_York
  takes 1h
  uses ledger
