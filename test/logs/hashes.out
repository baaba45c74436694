lines 2-30: version 3 (29x29), level M, mask 2, doubled columns, turned 180° clockwise
payload (24 bytes): "ORDER 0047110 \"Café\"\\\x1b\x0a"
repaired: nothing
┌──────────────────────────────────────────────────────────────┐
│                                                              │
│  ██████████████      ████      ████████      ██████████████  │
│  ██          ██                    ████  ██  ██          ██  │
│  ██  ██████  ██  ██  ██████  ██  ██  ████    ██  ██████  ██  │
│  ██  ██████  ██  ██  ██  ██      ██  ██████  ██  ██████  ██  │
│  ██  ██████  ██  ██        ██████  ████      ██  ██████  ██  │
│  ██          ██  ████  ██████████████        ██          ██  │
│  ██████████████  ██  ██  ██  ██  ██  ██  ██  ██████████████  │
│                  ██      ████  ██  ████  ██                  │
│  ██  ██████████          ██  ████      ████  ██████████      │
│          ██      ████          ████  ██  ██████  ██  ██  ██  │
│  ████  ██████████  ████              ██    ██  ██      ██    │
│  ██  ██████      ██  ██████  ██  ██    ██  ██      ████  ██  │
│  ██  ██      ████████  ██        ██  ██    ██    ██      ██  │
│    ██  ██████  ████        ██████  ██  ██  ████  ████  ████  │
│  ████████    ████████████████████████    ████    ██    ████  │
│    ██    ██    ██████    ████  ██  ████    ████████    ██    │
│    ██  ████████  ████    ██  ████      ██                    │
│  ████████████  ██  ████████    ████  ████  ██      ██    ██  │
│  ██    ████  ████  ██  ██            ████████  ██████████    │
│  ██  ████          ████████  ██  ██    ██    ██  ██          │
│  ██  ██  ██  ████  ██  ████      ██  ██  ██████████          │
│                  ██      ████████  ██    ██      ██    ██    │
│  ██████████████    ██    ████████████    ██  ██  ████        │
│  ██          ██  ████  ██████  ██  ████████      ██      ██  │
│  ██  ██████  ██  ██    ██    ████      ████████████  ████    │
│  ██  ██████  ██  ████████      ████  ██  ██    ██  ██████    │
│  ██  ██████  ██  ████████████        ████  ████████    ██    │
│  ██          ██    ██████████    ██      ████    ████  ████  │
│  ██████████████  ████    ████    ██  ████        ████████    │
│                                                              │
└──────────────────────────────────────────────────────────────┘
