STATEMENT OF FILING AVAILABILITY FOR 2026-03-10
  Issued 2027-03-01 06:00:01-03:00 by user 0
  Inventory of readings: bcdf2c5654073e9acf92b70cd32800413aeb851562ac936e0d0310cd08a4299d

Day
  Court: Tribunal de Teste
  Date: 2026-03-10 in America/Sao_Paulo, 86400 s (24:00:00)

Result
  Threshold: REACHED
  Available: 81600 s (22:40:00)
  Unavailable: 4800 s (01:20:00)
  Unobserved: 0 s (00:00:00)

Thresholds
  3601 s from 06:00:00 to 23:00:00: REACHED
    counted 4800 s unavailable, with 0 s unobserved

Outages
  2026-03-10 10:00:00-03:00 to 2026-03-10 10:40:00-03:00, 2400 s (00:40:00)
    services: filing
    failed components: portal
  2026-03-10 11:00:00-03:00 to 2026-03-10 11:40:00-03:00, 2400 s (00:40:00)
    services: filing
    failed components: portal

Unobserved periods
  None.

Entries by staff
  None.

Services
  filing: 81600 s available, 4800 s unavailable, 0 s unobserved

Definition in force since 2026-01-01
  filing needs all of (portal, at least 1 of (db-a, db-b))

How to read this
  Filing is unavailable while any of its services is.
  Unobserved time is neither an outage nor working service: nobody saw which it was.
  A period includes its start, but not its end.

SHA-256 of all the lines above: 165b18e2748af5cef9691b49445b6dc240d45d91a67e0dd7566dd51d29ccc663
