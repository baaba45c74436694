lines 1-13: version 2 (25x25), level L, mask 1, half blocks
payload (28 bytes): "https://pay.example.com/c/42"
repaired: nothing
┌──────────────────────────────────────────────────────┐
│                                                      │
│  ██████████████  ████████    ██      ██████████████  │
│  ██          ██  ██    ██    ██      ██          ██  │
│  ██  ██████  ██    ██      ████████  ██  ██████  ██  │
│  ██  ██████  ██        ██  ████  ██  ██  ██████  ██  │
│  ██  ██████  ██  ██    ████████      ██  ██████  ██  │
│  ██          ██  ██████      ██  ██  ██          ██  │
│  ██████████████  ██  ██  ██  ██  ██  ██████████████  │
│                  ████  ██    ██  ██                  │
│  ██████    ████  ████  ██    ██  ██████████    ████  │
│  ██    ██  ██          ██  ██  ████  ████  ██  ████  │
│    ████  ██████    ████████    ██  ████████████  ██  │
│  ██  ██  ████  ██    ██  ██        ██      ██        │
│    ██████  ████  ████████      ████  ██          ██  │
│    ██████████      ██████      ██████████      ████  │
│  ████  ██    ██████  ████    ████████      ████  ██  │
│        ████    ████  ██████  ██    ██  ██████        │
│  ████    ██  ██          ██      ██████████    ██    │
│                  ████████  ██  ████      ██      ██  │
│  ██████████████      ████        ██  ██  ██      ██  │
│  ██          ██  ██    ██    ██████      ██          │
│  ██  ██████  ██    ██  ████    ████████████          │
│  ██  ██████  ██        ██████  ██        ██  ████    │
│  ██  ██████  ██  ██  ████  ██    ████  ██████  ████  │
│  ██          ██  ██████████  ██  ██████████          │
│  ██████████████  ██████  ██  ██  ████      ██    ██  │
│                                                      │
└──────────────────────────────────────────────────────┘
