STATEMENT OF FILING AVAILABILITY FOR 2026-03-10
  Issued 2027-01-07 15:49:15-03:00 by user 0
  Inventory of readings: 0eae237726f7a473e48ae982081372befdb3db0f74287b7304c407c0ab08dfe3

Day
  Court: Tribunal de Teste
  Date: 2026-03-10 in America/Sao_Paulo, 86400 s (24:00:00)

Result
  Threshold: REACHED
  Available: 86251 s (23:57:31)
  Unavailable: 11 s (00:00:11)
  Unobserved: 138 s (00:02:18)

Thresholds
  3601 s from 06:00:00 to 23:00:00: NOT REACHED
    counted 0 s unavailable, with 0 s unobserved
  1 s from 23:00:00 to 24:00:00: REACHED
    counted 11 s unavailable, with 138 s unobserved

Outages
  2026-03-10 23:11:10-03:00 to 2026-03-10 23:11:21-03:00, 11 s (00:00:11)
    services: filing
    failed components: portal

Unobserved periods
  2026-03-10 23:10:01-03:00 to 2026-03-10 23:11:10-03:00, 69 s (00:01:09)
    services: filing
    unobserved components: portal
  2026-03-10 23:11:21-03:00 to 2026-03-10 23:12:30-03:00, 69 s (00:01:09)
    services: filing
    unobserved components: portal

Failures set aside
  portal: 2026-03-10 23:10:30-03:00 to 2026-03-10 23:11:10-03:00, 40 s (00:00:40)
  portal: 2026-03-10 23:11:21-03:00 to 2026-03-10 23:12:01-03:00, 40 s (00:00:40)

Entries by staff
  None.

Services
  filing: 86251 s available, 11 s unavailable, 138 s unobserved

Definition in force since 2026-01-01
  filing needs portal
  the control for portal is outside
  the margin is 10 s

How to read this
  Filing is unavailable while any of its services is.
  Unobserved time is neither an outage nor working service: nobody saw which it was.
  A period includes its start, but not its end.
  A control shows that the recorder could see a component. A failed probe counts only if the
    control was available in that second, and for the margin before and after it.
  Otherwise the failure is set aside, since the fault may have been the recorder's own, and the
    component is unobserved. Each such period is listed, even if a substitute kept filing up.
  A correction by staff is never set aside.

SHA-256 of all the lines above: 2cccbdc03b975e468c90f184bf267983a0ff45cf5f034be6d653206729078523
