lines 2-22: version 1 (21x21), level M, mask 6, doubled columns
payload (8 bytes): "PAY 6321"
repaired: nothing
┌──────────────────────────────────────────────┐
│                                              │
│  ██████████████  ████████    ██████████████  │
│  ██          ██  ██████████  ██          ██  │
│  ██  ██████  ██  ██  ██████  ██  ██████  ██  │
│  ██  ██████  ██    ██  ████  ██  ██████  ██  │
│  ██  ██████  ██  ████    ██  ██  ██████  ██  │
│  ██          ██        ████  ██          ██  │
│  ██████████████  ██  ██  ██  ██████████████  │
│                      ██████                  │
│  ██    ██████████████    ████    ██  ██████  │
│  ██    ██  ██    ██      ██  ████    ██  ██  │
│    ██    ██  ██████  ██    ██████    ██████  │
│      ████  ██  ██  ██████            ██      │
│    ████  ██  ██    ████    ████████  ██████  │
│                  ██  ██████    ████      ██  │
│  ██████████████  ██  ██  ██████████████      │
│  ██          ██  ████  ██████  ██    ██  ██  │
│  ██  ██████  ██  ██    ████  ████  ██        │
│  ██  ██████  ██  ██  ██████    ██  ████      │
│  ██  ██████  ██      ██      ██████████████  │
│  ██          ██            ████  ██  ██████  │
│  ██████████████  ██  ████        ████        │
│                                              │
└──────────────────────────────────────────────┘
