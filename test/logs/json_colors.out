lines 2-22: version 1 (21x21), level M, mask 1, doubled columns
payload (12 bytes): "ORDER 000123"
repaired: nothing
┌──────────────────────────────────────────────┐
│                                              │
│  ██████████████  ████  ████  ██████████████  │
│  ██          ██    ██  ██    ██          ██  │
│  ██  ██████  ██  ██████      ██  ██████  ██  │
│  ██  ██████  ██    ████  ██  ██  ██████  ██  │
│  ██  ██████  ██      ██  ██  ██  ██████  ██  │
│  ██          ██  ████        ██          ██  │
│  ██████████████  ██  ██  ██  ██████████████  │
│                    ██  ██                    │
│  ██  ██      ████      ████    ██    ██  ██  │
│    ██████        ██████        ████    ██    │
│      ████████████  ████    ██████████    ██  │
│  ██  ██  ██    ██████    ██        ██  ████  │
│  ██          ██████            ████████      │
│                  ██████        ██████        │
│  ██████████████  ██    ████████████████  ██  │
│  ██          ██      ██████        ██        │
│  ██  ██████  ██    ██  ████    ████████      │
│  ██  ██████  ██      ██████      ████        │
│  ██  ██████  ██  ██████████  ██████  ██████  │
│  ██          ██    ████  ██      ████        │
│  ██████████████  ████  ████    ████  ██  ██  │
│                                              │
└──────────────────────────────────────────────┘
