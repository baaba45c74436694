lines 4-14: version 1 (21x21), level Q, mask 2, half blocks
payload (11 bytes): "REFUND 7.00"
repaired: nothing
┌──────────────────────────────────────────────┐
│                                              │
│  ██████████████  ██    ██    ██████████████  │
│  ██          ██    ██████    ██          ██  │
│  ██  ██████  ██    ████      ██  ██████  ██  │
│  ██  ██████  ██    ████████  ██  ██████  ██  │
│  ██  ██████  ██  ██  ██████  ██  ██████  ██  │
│  ██          ██  ██████      ██          ██  │
│  ██████████████  ██  ██  ██  ██████████████  │
│                      ██                      │
│    ██████████████  ████  ██    ████      ██  │
│  ██              ████████  ██    ██████      │
│    ██      ████████  ████████████  ██████    │
│  ██████  ██    ██  ██████      ██  ████  ██  │
│        ██    ██  ████  ████  ████    ██      │
│                  ████    ████████████████    │
│  ██████████████  ██████  ██  ████      ██    │
│  ██          ██  ████    ██    ██  ████████  │
│  ██  ██████  ██  ██  ██  ██████    ████  ██  │
│  ██  ██████  ██  ████    ██    ██  ████      │
│  ██  ██████  ██  ██      ██        ████      │
│  ██          ██  ██      ██    ████████      │
│  ██████████████    ██    ██████  ██  ████    │
│                                              │
└──────────────────────────────────────────────┘
