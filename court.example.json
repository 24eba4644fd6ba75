{
  "court": "Tribunal de Justiça de Exemplo",
  "time_zone": "America/Sao_Paulo",
  "interval_seconds": 30,
  "timeout_seconds": 10,
  "probes": {
    "portal": ["curl", "-fsS", "https://pje.example/login"],
    "database-a": ["pg_isready", "-h", "db-a.example"],
    "database-b": ["pg_isready", "-h", "db-b.example"],
    "signer-1": ["curl", "-fsS", "https://signer-1.example/health"],
    "signer-2": ["curl", "-fsS", "https://signer-2.example/health"],
    "signer-3": ["curl", "-fsS", "https://signer-3.example/health"],
    "outside-1": ["curl", "-fsS", "https://unrelated-1.example/"],
    "outside-2": ["curl", "-fsS", "https://unrelated-2.example/"],
    "switch": ["ping", "-c", "1", "recorder-switch.example"]
  },
  "rules": [
    {
      "since": "2027-01-01",
      "services": {
        "case records": {"all": ["portal", {"any": ["database-a", "database-b"]}]},
        "petitions": {"all": ["portal", {"at_least": 2, "of": ["signer-1", "signer-2", "signer-3"]}]}
      },
      "controls": {
        "portal": {"any": ["outside-1", "outside-2"]},
        "database-a": "switch",
        "database-b": "switch",
        "signer-1": "switch",
        "signer-2": "switch",
        "signer-3": "switch"
      },
      "margin_seconds": 10,
      "thresholds": [
        {"from": "06:00", "until": "23:00", "seconds": 3601},
        {"from": "23:00", "until": "24:00", "seconds": 1}
      ],
      "excuses_maintenance": false
    }
  ]
}
