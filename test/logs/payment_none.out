lines 2-16: version 3 (29x29), level M, mask 2, half blocks
payload (30 bytes): "https://pay.example.com/c/a1B2"
payment: not an EMV code
repaired: nothing
┌──────────────────────────────────────────────────────────────┐
│                                                              │
│  ██████████████    ██    ████████  ████████  ██████████████  │
│  ██          ██            ████████      ██  ██          ██  │
│  ██  ██████  ██  ████████████  ██      ████  ██  ██████  ██  │
│  ██  ██████  ██  ██  ██      ████  ██████    ██  ██████  ██  │
│  ██  ██████  ██  ████████      ████████████  ██  ██████  ██  │
│  ██          ██  ██  ██            ██    ██  ██          ██  │
│  ██████████████  ██  ██  ██  ██  ██  ██  ██  ██████████████  │
│                  ██  ██  ██  ██  ██    ██                    │
│  ██  ██████████    ██  ██        ████        ██████████      │
│      ██████      ████    ████████    ██████████████      ██  │
│      ██  ██  ████  ████████████████████                      │
│      ██████          ████████  ██      ████    ██  ██  ██    │
│    ██████    ████        ██  ████  ██████          ████      │
│  ████  ██      ████  ████      ██████████    ██  ██      ██  │
│  ████  ████  ██      ██  ██        ██    ██████████████      │
│  ██    ██  ██  ██████  ████  ██  ██      ████          ██    │
│      ████    ██  ██████          ████          ██  ████      │
│  ██  ██████    ██    ████  ██████    ██████████████  ██  ██  │
│  ██  ██    ████      ██████████████  ██    ██  ████  ██      │
│  ██    ████      ████    ████  ██        ██      ██    ██    │
│  ██    ██    ████      ██    ████  ████████████████  ██████  │
│                  ██████        ████      ██      ██████████  │
│  ██████████████      ██████          ██████  ██  ██████      │
│  ██          ██  ████        ██  ██    ████      ██    ████  │
│  ██  ██████  ██  ████████                ██████████  ██  ██  │
│  ██  ██████  ██  ████    ████████    ██            ████      │
│  ██  ██████  ██  ████  ██    ████  ████    ██████████████    │
│  ██          ██    ██  ██            ██████  ██  ████  ██    │
│  ██████████████  ████      ██████████████        ██████      │
│                                                              │
└──────────────────────────────────────────────────────────────┘
