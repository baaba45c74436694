lines 2-2: version 1 (21x21), level M, mask 4, half blocks, inverted
payload (13 bytes): "PAY 20.00 EUR"
repaired: 2 squares (## is now dark, ░░ is now light)
┌──────────────────────────────────────────────┐
│                                              │
│  ██████████████  ██  ██      ██████████████  │
│  ██          ██          ██  ██          ██  │
│  ██  ██████  ██        ████  ██  ██████  ██  │
│  ██  ██████  ██  ██  ████    ██  ██████  ██  │
│  ██  ██████  ██  ████    ██  ██  ██████  ██  │
│  ██          ██  ████████    ██          ██  │
│  ██████████████  ██  ██  ██  ██████████████  │
│                  ██████████                  │
│  ██      ██  ██████  ████  ██████████    ██  │
│  ████████████  ██    ██  ██████████  ██████  │
│    ██    ████████████  ██      ████    ██    │
│          ██    ██  ████████    ██            │
│    ██████    ████  ██    ██    ████████████  │
│                  ██  ██████████  ██      ██  │
│  ██████████████  ████          ████    ██    │
│  ██          ██      ██        ██████  ██    │
│  ██  ██████  ██  ████████████                │
│  ██  ██████  ██        ████████████░░##████  │
│  ██  ██████  ██      ██        ██████        │
│  ██          ██    ██      ██  ██  ██        │
│  ██████████████  ██    ████████    ██    ██  │
│                                              │
└──────────────────────────────────────────────┘

lines 2-2: version 1 (21x21), level M, mask 7, half blocks, turned 90° clockwise
payload (13 bytes): "PAY 10.00 EUR"
repaired: nothing
┌──────────────────────────────────────────────┐
│                                              │
│  ██████████████              ██████████████  │
│  ██          ██    ██        ██          ██  │
│  ██  ██████  ██              ██  ██████  ██  │
│  ██  ██████  ██      ██      ██  ██████  ██  │
│  ██  ██████  ██          ██  ██  ██████  ██  │
│  ██          ██  ██    ████  ██          ██  │
│  ██████████████  ██  ██  ██  ██████████████  │
│                    ████████                  │
│  ██    ██  ████  ██        ██  ██            │
│  ██      ██      ████  ██  ██    ████  ██    │
│  ██████████████          ██████    ████  ██  │
│  ██  ██████    ██        ████████████  ████  │
│  ██  ██  ██████████      ████  ██  ████  ██  │
│                  ██  ██        ██  ██████    │
│  ██████████████    ████  ██      ██  ████    │
│  ██          ██  ██████    ██  ██  ██        │
│  ██  ██████  ██        ██████                │
│  ██  ██████  ██  ██  ████  ████  ██    ████  │
│  ██  ██████  ██        ████  ██  ██  ██  ██  │
│  ██          ██    ████    ██    ████        │
│  ██████████████  ██  ██  ██      ██    ██    │
│                                              │
└──────────────────────────────────────────────┘

lines 3-3: version 1 (21x21), level L, mask 2, half blocks
payload (13 bytes): "PAY 30.00 EUR"
repaired: nothing
┌──────────────────────────────────────────────┐
│                                              │
│  ██████████████      ██████  ██████████████  │
│  ██          ██  ██████  ██  ██          ██  │
│  ██  ██████  ██      ██████  ██  ██████  ██  │
│  ██  ██████  ██  ████    ██  ██  ██████  ██  │
│  ██  ██████  ██    ██    ██  ██  ██████  ██  │
│  ██          ██  ██    ██    ██          ██  │
│  ██████████████  ██  ██  ██  ██████████████  │
│                    ██                        │
│  ██████████  ██████    ██  ██  ██  ██  ██    │
│  ████    ████    ██      ██      ██  ██      │
│  ████  ██  ████  ██████  ██    ██  ██████    │
│  ████    ██      ██████        ████████      │
│  ██  ██████  ██  ██  ██  ██████  ██████      │
│                  ██  ██████    ████    ██    │
│  ██████████████  ████  ████    ██  ██████    │
│  ██          ██      ██████    ██    ████    │
│  ██  ██████  ██  ██  ██████  ████      ████  │
│  ██  ██████  ██  ██  ██████      ██  ██      │
│  ██  ██████  ██  ████  ████    ██    ██      │
│  ██          ██  ████  ██████    ██  ██      │
│  ██████████████  ██  ██████    ██  ██  ██    │
│                                              │
└──────────────────────────────────────────────┘
