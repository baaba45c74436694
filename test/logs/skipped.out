lines 3-13: version 1 (21x21), level M, mask 3, half blocks
payload (13 bytes): "PAY 12.50 EUR"
repaired: nothing
┌──────────────────────────────────────────────┐
│                                              │
│  ██████████████  ████  ████  ██████████████  │
│  ██          ██  ██████  ██  ██          ██  │
│  ██  ██████  ██              ██  ██████  ██  │
│  ██  ██████  ██  ██  ██      ██  ██████  ██  │
│  ██  ██████  ██    ██████    ██  ██████  ██  │
│  ██          ██    ████████  ██          ██  │
│  ██████████████  ██  ██  ██  ██████████████  │
│                  ██    ████                  │
│  ██  ████  ██████    ██████  ██    ██  ████  │
│  ████  ██      ██    ██  ████    ██  ██      │
│      ██    ████      ████  ████        ████  │
│  ████  ██            ██  ████      ██  ██    │
│    ██        ██          ██████  ██████      │
│                  ████        ██  ██████████  │
│  ██████████████  ██    ██  ██    ████        │
│  ██          ██  ██    ████    ████  ████    │
│  ██  ██████  ██      ██            ██████    │
│  ██  ██████  ██  ██    ██  ██  ██      ██    │
│  ██  ██████  ██  ████  ████    ██    ██      │
│  ██          ██    ██      ██████  ██    ██  │
│  ██████████████  ████████  ██    ██████      │
│                                              │
└──────────────────────────────────────────────┘
