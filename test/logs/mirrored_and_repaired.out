lines 2-14: version 2 (25x25), level Q, mask 5, half blocks in doubled columns, mirrored, turned 270° clockwise
payload (12 bytes): "PAY 7.20 EUR"
repaired: 3 squares (## is now dark, ░░ is now light)
┌──────────────────────────────────────────────────────┐
│                                                      │
│  ██████████████  ██  ██    ██████    ██████████████  │
│  ██          ██  ██    ██      ██    ██          ██  │
│  ██  ██████  ██      ████    ██  ██  ██  ██████  ██  │
│  ██  ██████  ██      ████    ████    ██  ██████  ██  │
│  ██  ██████  ██      ████  ██████    ██  ██████  ██  │
│  ██          ██      ██████##██  ██  ██          ██  │
│  ██████████████  ██  ██  ██  ██  ██  ██████████████  │
│                    ██████  ██                        │
│    ██        ██████  ██████  ████  ██          ████  │
│  ██        ██    ██████████  ██      ██████    ████  │
│      ██    ████    ██              ████        ##██  │
│  ████    ████      ██        ██████████        ████  │
│    ██  ██    ████      ████████      ████  ██  ██##  │
│  ████████        ████  ████████    ████          ██  │
│  ██  ██████  ██████  ██  ████  ████████    ██  ████  │
│  ██      ████    ████      ████  ██████  ██  ██  ██  │
│  ██  ████  ████  ██      ██  ██████████████  ██  ██  │
│                  ██              ██      ████  ████  │
│  ██████████████  ████  ██  ████████  ██  ██      ██  │
│  ██          ██        ██████  ████      ██      ██  │
│  ██  ██████  ██    ██    ████    ████████████████    │
│  ██  ██████  ██      ██            ██████  ██    ██  │
│  ██  ██████  ██      ██  ██      ██████    ████  ██  │
│  ██          ██  ████  ██  ██        ██  ██      ██  │
│  ██████████████    ██    ████████████  ████      ██  │
│                                                      │
└──────────────────────────────────────────────────────┘
