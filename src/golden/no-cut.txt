STATEMENT OF FILING AVAILABILITY FOR 2026-03-10
  Issued 2027-01-07 15:49:15-03:00 by user 0
  Inventory of readings: f61f4dfc664fd107d7fd7e0b8f8f42c11a26337180f97ac66824905da36b72d8

Day
  Court: Tribunal de Teste
  Date: 2026-03-10 in America/Sao_Paulo, 86400 s (24:00:00)

Result
  Threshold: REACHED
  Available: 86281 s (23:58:01)
  Unavailable: 61 s (00:01:01)
  Unobserved: 58 s (00:00:58)

Thresholds
  3601 s from 06:00:00 to 23:00:00: NOT REACHED
    counted 0 s unavailable, with 0 s unobserved
  1 s from 23:00:00 to 24:00:00: REACHED
    counted 61 s unavailable, with 58 s unobserved

Outages
  2026-03-10 23:11:00-03:00 to 2026-03-10 23:12:01-03:00, 61 s (00:01:01)
    services: filing
    failed components: portal

Unobserved periods
  2026-03-10 23:10:31-03:00 to 2026-03-10 23:11:00-03:00, 29 s (00:00:29)
    services: filing
    unobserved components: portal
  2026-03-10 23:12:01-03:00 to 2026-03-10 23:12:30-03:00, 29 s (00:00:29)
    services: filing
    unobserved components: portal

Failures set aside
  None.

Entries by staff
  None.

Services
  filing: 86281 s available, 61 s unavailable, 58 s unobserved

Definition in force since 2026-01-01
  filing needs portal
  the control for portal is outside
  the margin is 10 s

How to read this
  Filing is unavailable while any of its services is.
  Unobserved time is neither an outage nor working service: nobody saw which it was.
  A period includes its start, but not its end.
  A control shows that the recorder could see a component. A failed probe counts only if the
    control was available in that second, and for the margin before and after it.
  Otherwise the failure is set aside, since the fault may have been the recorder's own, and the
    component is unobserved. Each such period is listed, even if a substitute kept filing up.
  A correction by staff is never set aside.

SHA-256 of all the lines above: def9e18ecce0c19592a47a09cede0c904414e90870f336f2e5042935cf6ac007
