lines 1-21: version 1 (21x21), level M, mask 0, doubled columns
payload (6 bytes): "PAY 32"
repaired: nothing
┌──────────────────────────────────────────────┐
│                                              │
│  ██████████████      ██████  ██████████████  │
│  ██          ██  ██████████  ██          ██  │
│  ██  ██████  ██    ██        ██  ██████  ██  │
│  ██  ██████  ██    ████  ██  ██  ██████  ██  │
│  ██  ██████  ██  ████  ████  ██  ██████  ██  │
│  ██          ██      ████    ██          ██  │
│  ██████████████  ██  ██  ██  ██████████████  │
│                                              │
│  ██  ██  ██  ██    ██    ██      ██    ██    │
│          ██    ██████  ██  ██  ██  ██  ██    │
│  ████  ██    ██      ████  ██████  ████████  │
│    ████  ██    ██      ██████  ████    ██    │
│  ██  ██  ████████    ████  ██████  ████  ██  │
│                  ████        ████  ████      │
│  ██████████████    ██    ██      ██████████  │
│  ██          ██              ████████  ████  │
│  ██  ██████  ██  ██  ██  ██  ██  ██    ████  │
│  ██  ██████  ██    ██  ██  ██    ████  ██    │
│  ██  ██████  ██  ████  ██  ████  ██  ██  ██  │
│  ██          ██      ████████    ████  ██    │
│  ██████████████  ██  ████  ████  ████  ████  │
│                                              │
└──────────────────────────────────────────────┘

lines 23-33: version 1 (21x21), level M, mask 2, half blocks
payload (6 bytes): "PAY 33"
repaired: nothing
┌──────────────────────────────────────────────┐
│                                              │
│  ██████████████    ████      ██████████████  │
│  ██          ██              ██          ██  │
│  ██  ██████  ██  ██  ██  ██  ██  ██████  ██  │
│  ██  ██████  ██  ████████    ██  ██████  ██  │
│  ██  ██████  ██  ████  ████  ██  ██████  ██  │
│  ██          ██  ██████  ██  ██          ██  │
│  ██████████████  ██  ██  ██  ██████████████  │
│                  ████  ████                  │
│  ██  ██████████    ██    ██  ██████████      │
│  ██        ██      ████  ██    ██    ██      │
│    ██    ████████      ██  ██    ████████    │
│  ██    ████        ██          ████████      │
│  ██  ██      ██  ████████  ██    ██████      │
│                  ██    ██████████      ██    │
│  ██████████████      ██  ██  ████  ██████    │
│  ██          ██  ████  ████████  ██  ██  ██  │
│  ██  ██████  ██  ██████  ██    ██      ██    │
│  ██  ██████  ██  ██  ██  ██      ██  ██      │
│  ██  ██████  ██  ██  ████  ██  ██    ██      │
│  ██          ██    ████          ██  ██      │
│  ██████████████  ████  ██  ██  ██  ██  ██    │
│                                              │
└──────────────────────────────────────────────┘

lines 35-45: version 1 (21x21), level M, mask 5, half blocks
payload (6 bytes): "PAY 34"
repaired: nothing
┌──────────────────────────────────────────────┐
│                                              │
│  ██████████████    ██        ██████████████  │
│  ██          ██  ██  ██  ██  ██          ██  │
│  ██  ██████  ██  ██████      ██  ██████  ██  │
│  ██  ██████  ██  ██████  ██  ██  ██████  ██  │
│  ██  ██████  ██    ██  ████  ██  ██████  ██  │
│  ██          ██    ████  ██  ██          ██  │
│  ██████████████  ██  ██  ██  ██████████████  │
│                  ██████████                  │
│  ██          ██  ██  ██  ██████    ██████    │
│    ████  ████  ██  ████  ██  ██  ██  ██  ██  │
│  ██████  ██████        ██  ██    ████████    │
│      ████████  ██████            ██████      │
│      ████    ██  ██          ██      ██████  │
│                  ██  ██████████        ██    │
│  ██████████████      ██  ██  ████  ██████    │
│  ██          ██    ██  ██████    ██  ██      │
│  ██  ██████  ██          ██            ██    │
│  ██  ██████  ██      ██  ██    ████  ██      │
│  ██  ██████  ██      ██      ██████████████  │
│  ██          ██    ████        ████  ██      │
│  ██████████████  ████████  ██  ██  ██  ██    │
│                                              │
└──────────────────────────────────────────────┘
