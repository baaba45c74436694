lines 2-22: version 1 (21x21), level L, mask 1, doubled columns
payload (12 bytes): "PAY 3.20 EUR"
repaired: nothing
┌──────────────────────────────────────────────┐
│                                              │
│  ██████████████  ██████████  ██████████████  │
│  ██          ██  ████  ████  ██          ██  │
│  ██  ██████  ██    ██████    ██  ██████  ██  │
│  ██  ██████  ██    ██  ████  ██  ██████  ██  │
│  ██  ██████  ██  ██      ██  ██  ██████  ██  │
│  ██          ██  ██  ██      ██          ██  │
│  ██████████████  ██  ██  ██  ██████████████  │
│                  ████████                    │
│  ██████    ████  ██████████████████    ████  │
│  ██    ██  ██      ████        ████          │
│  ██          ██    ████    ████████  ██  ██  │
│      ██  ████  ██  ████  ██      ████        │
│      ██  ██  ██      ██    ██  ████  ██████  │
│                  ██████        ████  ████    │
│  ██████████████    ██  ████████████  ██  ██  │
│  ██          ██  ████    ████    ██          │
│  ██  ██████  ██    ████████████    ██        │
│  ██  ██████  ██      ████  ██    ██          │
│  ██  ██████  ██  ██████  ██  ██████████████  │
│  ██          ██  ██  ████  ██  ████          │
│  ██████████████  ██      ██  ██████      ██  │
│                                              │
└──────────────────────────────────────────────┘

lines 26-46: version 1 (21x21), level M, mask 6, doubled columns, inverted
payload (12 bytes): "PAY 4.80 EUR"
repaired: nothing
┌──────────────────────────────────────────────┐
│                                              │
│  ██████████████  ██      ██  ██████████████  │
│  ██          ██  ██  ████    ██          ██  │
│  ██  ██████  ██  ██████████  ██  ██████  ██  │
│  ██  ██████  ██        ████  ██  ██████  ██  │
│  ██  ██████  ██  ██  ██  ██  ██  ██████  ██  │
│  ██          ██    ██  ████  ██          ██  │
│  ██████████████  ██  ██  ██  ██████████████  │
│                    ████████                  │
│  ██    ██████████████    ████    ██  ██████  │
│      ██                  ██  ████    ██  ██  │
│            ████████  ██      ████    ██████  │
│        ██████      ██████        ██  ██      │
│    ██    ██  ████  ██      ██  ██    ██████  │
│                  ████    ██████████      ██  │
│  ██████████████  ██████  ████  ████████      │
│  ██          ██  ████      ████      ██  ██  │
│  ██  ██████  ██  ██  ██████  ██  ████  ██    │
│  ██  ██████  ██  ██  ██  ████      ████      │
│  ██  ██████  ██          ██  ██████████████  │
│  ██          ██      ██████  ██      ██████  │
│  ██████████████  ██  ██████      ████        │
│                                              │
└──────────────────────────────────────────────┘
