lines 2-22: version 1 (21x21), level M, mask 4, single columns
payload (8 bytes): "PAY 3877"
repaired: nothing
┌──────────────────────────────────────────────┐
│                                              │
│  ██████████████  ████  ██    ██████████████  │
│  ██          ██    ██        ██          ██  │
│  ██  ██████  ██        ████  ██  ██████  ██  │
│  ██  ██████  ██  ██  ██  ██  ██  ██████  ██  │
│  ██  ██████  ██  ██████████  ██  ██████  ██  │
│  ██          ██  ██  ██  ██  ██          ██  │
│  ██████████████  ██  ██  ██  ██████████████  │
│                  ██████                      │
│  ██      ██  ██████  ██  ████████████    ██  │
│                  ██      ██  ██████  ██████  │
│  ██      ████████  ██    ██████████    ██    │
│      ██        ██  ██  ████                  │
│  ██████████  ██    ██  ██  ██████  ████████  │
│                  ██████████    ████      ██  │
│  ██████████████  ██    ██    ██████    ██    │
│  ██          ██            ██████████        │
│  ██  ██████  ██  ████    ██████  ██    ██    │
│  ██  ██████  ██          ██████████  ██████  │
│  ██  ██████  ██          ████  ██████        │
│  ██          ██    ██  ████        ██        │
│  ██████████████  ██  ████    ██    ██    ██  │
│                                              │
└──────────────────────────────────────────────┘

lines 3-23: version 1 (21x21), level M, mask 6, single columns
payload (8 bytes): "PAY 1700"
repaired: nothing
┌──────────────────────────────────────────────┐
│                                              │
│  ██████████████  ████        ██████████████  │
│  ██          ██  ██  ██  ██  ██          ██  │
│  ██  ██████  ██  ██  ██      ██  ██████  ██  │
│  ██  ██████  ██    ██        ██  ██████  ██  │
│  ██  ██████  ██  ██      ██  ██  ██████  ██  │
│  ██          ██      ██████  ██          ██  │
│  ██████████████  ██  ██  ██  ██████████████  │
│                    ████████                  │
│  ██    ██████████████    ████    ██  ██████  │
│      ██          ██████  ██  ████    ██  ██  │
│    ████      ██    ██        ████    ██████  │
│      ██          ████████        ██  ██      │
│    ██  ██  ████    ██      ████████  ██████  │
│                  ██    ████    ████      ██  │
│  ██████████████  ██      ██████████████      │
│  ██          ██  ████████████  ██    ██  ██  │
│  ██  ██████  ██  ████  ████  ██    ██        │
│  ██  ██████  ██  ██████████    ██  ████      │
│  ██  ██████  ██    ████      ██████████████  │
│  ██          ██      ██    ██████    ██████  │
│  ██████████████  ██    ██      ██████        │
│                                              │
└──────────────────────────────────────────────┘
