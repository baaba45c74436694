lines 2-8: not decoded: incomplete: a corner target without the other two

lines 2-8: not decoded: incomplete: a corner target without the other two

lines 19-39: version 1 (21x21), level M, mask 4, doubled columns
payload (12 bytes): "PAY 3.10 EUR"
repaired: nothing
┌──────────────────────────────────────────────┐
│                                              │
│  ██████████████  ████████    ██████████████  │
│  ██          ██    ████████  ██          ██  │
│  ██  ██████  ██    ██  ████  ██  ██████  ██  │
│  ██  ██████  ██  ██          ██  ██████  ██  │
│  ██  ██████  ██  ██████████  ██  ██████  ██  │
│  ██          ██  ████    ██  ██          ██  │
│  ██████████████  ██  ██  ██  ██████████████  │
│                  ██                          │
│  ██      ██  ██████      ████████████    ██  │
│  ██  ████            ██  ██████████  ██████  │
│    ████████  ██  ██  ██  ██    ████    ██    │
│  ██████  ████  ██  ██  ████      ██          │
│  ██████    ████      ████  ██      ████████  │
│                  ██      ██████████      ██  │
│  ██████████████  ██  ████      ████    ██    │
│  ██          ██    ██  ██████  ██  ██        │
│  ██  ██████  ██  ████    ██████████          │
│  ██  ██████  ██      ██████  ██  ██  ██████  │
│  ██  ██████  ██            ██  ██████        │
│  ██          ██            ██      ██        │
│  ██████████████  ██    ████  ██    ██    ██  │
│                                              │
└──────────────────────────────────────────────┘
