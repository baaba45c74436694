lines 2-2: version 2 (25x25), level M, mask 5, doubled columns
payload (15 bytes): "TILL 4 PAY 9.99"
repaired: nothing
┌──────────────────────────────────────────────────────┐
│                                                      │
│  ██████████████    ████        ████  ██████████████  │
│  ██          ██  ██  ██████████  ██  ██          ██  │
│  ██  ██████  ██  ██    ██  ██  ██    ██  ██████  ██  │
│  ██  ██████  ██  ██              ██  ██  ██████  ██  │
│  ██  ██████  ██        ██      ████  ██  ██████  ██  │
│  ██          ██    ████████    ██    ██          ██  │
│  ██████████████  ██  ██  ██  ██  ██  ██████████████  │
│                  ██████  ██  ██████                  │
│  ██          ██  ██                ████    ██████    │
│  ██        ██  ████    ██████    ████████████    ██  │
│    ██      ████    ██████  ████████    ██  ██  ████  │
│  ██████        ████████  ████      ████    ██  ████  │
│  ████        ██          ████      ██████████████    │
│  ██  ██        ██  ████        ██      ██  ████  ██  │
│  ██        ██████    ██████    ████  ██    ██  ████  │
│  ██  ██        ██      ██        ██  ██  ██  ██  ██  │
│  ██      ██████      ████        ██████████████████  │
│                  ██      ██████████      ██    ████  │
│  ██████████████    ██████        ██  ██  ██████  ██  │
│  ██          ██          ████    ██      ██    ██    │
│  ██  ██████  ██          ██  ██████████████  ████    │
│  ██  ██████  ██    ████      ██      ██████████  ██  │
│  ██  ██████  ██      ██████      ████  ██  ██    ██  │
│  ██          ██      ████    ██  ██              ██  │
│  ██████████████  ██  ██    ████████  ████████    ██  │
│                                                      │
└──────────────────────────────────────────────────────┘
