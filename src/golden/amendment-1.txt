AMENDMENT 1 TO THE STATEMENT OF FILING AVAILABILITY FOR 2024-05-01
  Issued 2027-01-07 08:39:24-03:00 by user 0
  Reason: An outage was found
  Takes the place of the original statement, whose SHA-256 is 1697dffc881c3439ed3f69ae3050e0ff1258345bf2cd098d621f78ffba3d6572

Day
  Court: Tribunal de Teste
  Date: 2024-05-01 in America/Sao_Paulo, 86400 s (24:00:00)

Result, with corrections by staff
  Threshold: REACHED
  Available: 0 s (00:00:00)
  Unavailable: 5400 s (01:30:00)
  Unobserved: 81000 s (22:30:00)

By the probes alone
  Threshold: UNDETERMINED (not proven, but the unobserved time could reach it)
  Available: 0 s (00:00:00)
  Unavailable: 0 s (00:00:00)
  Unobserved: 86400 s (24:00:00)

Thresholds
  3601 s from 06:00:00 to 23:00:00: REACHED
    counted 5400 s unavailable, with 55800 s unobserved

Outages
  2024-05-01 10:00:00-03:00 to 2024-05-01 11:30:00-03:00, 5400 s (01:30:00)
    services: filing
    failed components: portal
    see: correction 1 (portal was unavailable)

Unobserved periods
  2024-05-01 00:00:00-03:00 to 2024-05-01 10:00:00-03:00, 36000 s (10:00:00)
    services: filing
    unobserved components: portal
  2024-05-01 11:30:00-03:00 to 2024-05-02 00:00:00-03:00, 45000 s (12:30:00)
    services: filing
    unobserved components: portal

Entries by staff
  correction 1 (portal was unavailable): 2024-05-01 10:00:00-03:00 to 2024-05-01 11:30:00-03:00
    declared 2027-01-07 08:39:24-03:00 by user 0: Ticket 41

Services
  filing: 0 s available, 5400 s unavailable, 81000 s unobserved

Definition in force since 2024-01-01
  filing needs portal

How to read this
  Filing is unavailable while any of its services is.
  Unobserved time is neither an outage nor working service: nobody saw which it was.
  A period includes its start, but not its end.

SHA-256 of all the lines above: 14641cd42f9bdb2e6c1601515cc55453a745264d922cd2ee3cb349d88079d249
