lines 2-12: version 1 (21x21), level M, mask 3, half blocks, inverted, turned 90° clockwise
payload (13 bytes): "PAY 12.50 EUR"
repaired: 4 squares (## is now dark, ░░ is now light)
┌──────────────────────────────────────────────┐
│                                              │
│  ██████████████  ████  ████  ██████████████  │
│  ██          ██  ██████  ██  ██          ██  │
│  ██  ██████  ██              ██  ██████  ██  │
│  ██  ██████  ██  ██  ██      ██  ██████  ██  │
│  ██  ██████  ██    ██████    ██  ██████  ██  │
│  ██          ██    ████████  ██          ██  │
│  ██████████████  ██  ██  ██  ██████████████  │
│                  ██    ████                  │
│  ██  ████  ██████    ██████  ██    ██  ████  │
│  ████  ██      ██    ██  ████    ██  ██      │
│      ██    ████    ░░##██  ████        ████  │
│  ████  ██          ░░##  ████      ██  ██    │
│    ██        ██          ██████  ██████      │
│                  ████        ██  ██████████  │
│  ██████████████  ██    ██  ██    ████        │
│  ██          ██  ██    ████    ████  ████    │
│  ██  ██████  ██      ██            ██████    │
│  ██  ██████  ██  ██    ██  ██  ██      ██    │
│  ██  ██████  ██  ████  ████    ██    ██      │
│  ██          ██    ██      ██████  ██    ██  │
│  ██████████████  ████████  ██    ██████      │
│                                              │
└──────────────────────────────────────────────┘
