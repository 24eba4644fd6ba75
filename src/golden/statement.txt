STATEMENT OF FILING AVAILABILITY FOR 2024-05-01
  Issued 2027-01-07 08:39:24-03:00 by user 0

Day
  Court: Tribunal de Teste
  Date: 2024-05-01 in America/Sao_Paulo, 86400 s (24:00:00)

Result
  Threshold: UNDETERMINED (not proven, but the unobserved time could reach it)
  Available: 0 s (00:00:00)
  Unavailable: 0 s (00:00:00)
  Unobserved: 86400 s (24:00:00)

Thresholds
  3601 s from 06:00:00 to 23:00:00: UNDETERMINED (not proven, but the unobserved time could reach it)
    counted 0 s unavailable, with 61200 s unobserved

Outages
  None.

Unobserved periods
  2024-05-01 00:00:00-03:00 to 2024-05-02 00:00:00-03:00, 86400 s (24:00:00)
    services: filing
    unobserved components: portal

Entries by staff
  None.

Services
  filing: 0 s available, 0 s unavailable, 86400 s unobserved

Definition in force since 2024-01-01
  filing needs portal

How to read this
  Filing is unavailable while any of its services is.
  Unobserved time is neither an outage nor working service: nobody saw which it was.
  A period includes its start, but not its end.

SHA-256 of all the lines above: 1697dffc881c3439ed3f69ae3050e0ff1258345bf2cd098d621f78ffba3d6572
