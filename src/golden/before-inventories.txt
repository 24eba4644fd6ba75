STATEMENT OF FILING AVAILABILITY FOR 2026-03-10
  Issued 2027-01-07 11:01:32-03:00 by user 0

Day
  Court: Tribunal de Teste
  Date: 2026-03-10 in America/Sao_Paulo, 86400 s (24:00:00)

Result
  Threshold: REACHED
  Available: 79200 s (22:00:00)
  Unavailable: 7200 s (02:00:00)
  Unobserved: 0 s (00:00:00)

Thresholds
  3601 s from 06:00:00 to 23:00:00: REACHED
    counted 7200 s unavailable, with 0 s unobserved

Outages
  2026-03-10 10:00:00-03:00 to 2026-03-10 12:00:00-03:00, 7200 s (02:00:00)
    services: filing
    failed components: portal

Unobserved periods
  None.

Entries by staff
  None.

Services
  filing: 79200 s available, 7200 s unavailable, 0 s unobserved

Definition in force since 2026-01-01
  filing needs portal

How to read this
  Filing is unavailable while any of its services is.
  Unobserved time is neither an outage nor working service: nobody saw which it was.
  A period includes its start, but not its end.

SHA-256 of all the lines above: 74885d35ae22a255a9526534ea3ec5565a90e7a3c3437b8b1c420c5ff39993da
