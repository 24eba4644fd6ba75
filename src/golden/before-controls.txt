STATEMENT OF FILING AVAILABILITY FOR 2026-03-10
  Issued 2027-03-01 06:00:01-03:00 by user 0
  Inventory of readings: 5b1ed14de71fb6871c8248bcf216dcc4df897d40f9ec1921d0c473cdefb08679

Day
  Court: Tribunal de Teste
  Date: 2026-03-10 in America/Sao_Paulo, 86400 s (24:00:00)

Result
  Threshold: REACHED
  Available: 86100 s (23:55:00)
  Unavailable: 300 s (00:05:00)
  Unobserved: 0 s (00:00:00)

Thresholds
  3601 s from 06:00:00 to 23:00:00: NOT REACHED
    counted 0 s unavailable, with 0 s unobserved
  1 s from 23:00:00 to 24:00:00: REACHED
    counted 300 s unavailable, with 0 s unobserved

Outages
  2026-03-10 23:10:00-03:00 to 2026-03-10 23:15:00-03:00, 300 s (00:05:00)
    services: filing
    failed components: portal

Unobserved periods
  None.

Entries by staff
  None.

Services
  filing: 86100 s available, 300 s unavailable, 0 s unobserved

Definition in force since 2026-01-01
  filing needs all of (portal, at least 1 of (db-a, db-b))

How to read this
  Filing is unavailable while any of its services is.
  Unobserved time is neither an outage nor working service: nobody saw which it was.
  A period includes its start, but not its end.

SHA-256 of all the lines above: 799594107e0e96d3b24651190fc11a8be07cfa42a6a564d306661c89f6d80292
