lines 2-26: version 2 (25x25), level M, mask 1, doubled columns
payload (8 bytes): "PAY 9967"
repaired: nothing
┌──────────────────────────────────────────────────────┐
│                                                      │
│  ██████████████  ██      ████████    ██████████████  │
│  ██          ██    ████████    ██    ██          ██  │
│  ██  ██████  ██  ██        ██        ██  ██████  ██  │
│  ██  ██████  ██      ████      ████  ██  ██████  ██  │
│  ██  ██████  ██    ██          ████  ██  ██████  ██  │
│  ██          ██  ████    ██████  ██  ██          ██  │
│  ██████████████  ██  ██  ██  ██  ██  ██████████████  │
│                        ██████                        │
│  ██  ██      ████  ████  ████  ████    ██    ██  ██  │
│      ██    ██  ██  ████          ██    ████  ████    │
│  ██  ██    ████████████  ██████  ████████    ██  ██  │
│  ██  ████      ██████████    ████████  ████    ██    │
│  ██████  ██  ████████      ████    ██████████  ████  │
│      ██  ████  ████████    ████    ██                │
│  ████  ██    ████  ██  ██      ██          ████  ██  │
│        ██      ██████      ██        ████            │
│  ██████  ██████      ████████  ████████████    ████  │
│                  ██      ██      ██      ██  ████    │
│  ██████████████  ████    ██████████  ██  ██  ██  ██  │
│  ██          ██    ████████  ██████      ██          │
│  ██  ██████  ██    ████    ████  ██████████    ██    │
│  ██  ██████  ██    ██      ████  ██████████  ██      │
│  ██  ██████  ██  ██    ██          ████████  ██████  │
│  ██          ██    ████    ██  ██        ██          │
│  ██████████████  ████  ██████  ████  ██  ██      ██  │
│                                                      │
└──────────────────────────────────────────────────────┘
