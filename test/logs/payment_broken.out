lines 2-26: version 8 (49x49), level Q, mask 1, half blocks
payload (105 bytes): "00020101021226280015com.example.pay0105M0042520454115303978540512.505802PT5909Test Shop6006Évora6304BFFD"
payment: invalid
  00 format: "01"
  01 use: "12"
  26.00: "com.example.pay"
  26.01: "M0042"
  52 category: "5411"
  53 currency: "978"
  54 amount: "12.50"
  58 country: "PT"
  59 merchant: "Test Shop"
  60 city: "Évora6"
  problem: no whole field at byte 98
repaired: nothing
┌──────────────────────────────────────────────────────────────────────────────────────────────────────┐
│                                                                                                      │
│  ██████████████            ██        ██  ████      ████  ██  ████    ██  ████    ██  ██████████████  │
│  ██          ██      ████  ████  ██████  ████      ██    ██████████████████  ██████  ██          ██  │
│  ██  ██████  ██      ████        ██        ██  ██████        ██    ████    ██  ████  ██  ██████  ██  │
│  ██  ██████  ██  ██  ████████  ████    ████    ██  ████              ██        ██    ██  ██████  ██  │
│  ██  ██████  ██      ████████  ██████████  ████████████    ██████  ██████            ██  ██████  ██  │
│  ██          ██  ██  ██  ██      ████  ██    ██      ██  ████████  ████    ████      ██          ██  │
│  ██████████████  ██  ██  ██  ██  ██  ██  ██  ██  ██  ██  ██  ██  ██  ██  ██  ██  ██  ██████████████  │
│                  ██████████  ██████      ██████      ██                ██████                        │
│    ████      ██    ████  ████  ████████████  ████████████  ████  ██  ██████  ████    ████  ██        │
│  ████  ██      ██████    ██  ████  ██    ██    ██  ████  ██      ██            ██      ██      ████  │
│  ██  ██████  ██████  ██  ██  ██    ████        ██      ████      ██    ████    ██      ██  ██  ████  │
│      ██    ██  ████  ██  ██      ██  ██  ████  ██████  ██  ████  ████  ████  ████████      ██  ████  │
│  ██████████████████████    ████  ██  ██  ██  ██      ████        ██████  ██  ██      ██  ██  ██████  │
│  ██  ██████    ██  ████                ██████    ██      ████          ██████          ██  ██  ████  │
│  ████    ██  ████    ██      ████    ████  ██  ██    ██  ██    ██  ██  ████  ██  ██      ████  ████  │
│  ██  ██  ████        ██  ████    ████████      ████    ██  ██  ██████  ████        ██    ██████      │
│      ██      ██  ████      ██████████████  ██████        ██████████████████  ████  ██    ██████████  │
│  ████████████  ██        ██████    ██  ████    ██      ████    ██  ██  ██      ██  ██  ████    ████  │
│        ██    ████  ████████  ████████    ██  ██  ██      ██████  ██████  ██    ██  ██  ████████████  │
│    ██████      ██    ██  ██        ██  ████████████████        ████    ████            ████          │
│  ████████  ██████    ████  ██  ██      ████  ██████████  ████  ████  ██████████    ██  ████    ████  │
│    ████  ████  ████    ██████████    ████████  ████  ██████    ██      ██                      ████  │
│  ██████  ████████████    ████          ████  ██████████████      ██      ██    ████████████  ██████  │
│        ████      ██  ██    ████████████████████      ██          ██      ████    ██      ██    ██    │
│          ██  ██  ██      ████  ██          ████  ██  ██    ████████████  ██  ██████  ██  ██    ██    │
│  ████  ████      ██    ██  ████  ████████  ████      ██  ████  ██  ██  ██  ██    ██      ██    ████  │
│  ██████  ████████████  ██          ████████████████████    ██    ████  ████      ██████████  ██████  │
│    ████████      ████    ██  ██████████  ██  ██  ████  ████    ████    ██████  ██  ████              │
│  ████  ██    ██  ████  ██  ████  ████  ██████    ██    ████  ██████████████████████            ████  │
│    ██      ██      ████  ██  ████████  ██████    ██              ██                ██████      ████  │
│  ██████████████  ██    ██  ██    ██            ██████  ████    ████    ████          ██  ██████████  │
│    ██    ██    ██    ██████  ██████  ████████  ██████  ██  ██          ██████  ██    ██  ██          │
│          ██████        ████    ██████████  ██  ████    ████  ██  ████  ████████████            ████  │
│    ████  ██    ████  ██████    ██    ████  ██████    ████        ██    ████        ██          ████  │
│  ████████  ██████████        ████████████    ██        ████      ████  ████    ████████████████████  │
│  ██  ██████      ██    ████████████  ████████          ████      ██    ██████  ██  ██████  ██  ██    │
│          ██████████    ██        ████████    ██  ██  ██████████  ██████  ████████    ██      ██  ██  │
│  ██  ████            ██    ████████    ████    ██        ██    ██████  ██  ██    ██████        ████  │
│    ██      ██████  ████  ██          ██  ██████    ████  ██    ████  ██  ████      ████        ████  │
│    ██████      ████████          ██    ████████  ██    ████████████    ██████  ██  ████      ████    │
│  ██████      ██████████  ██████    ██  ████  ████████████████  ██████  ██████  ██████████████████    │
│                  ██      ██  ██      ████    ██      ██    ████  ████            ██      ██    ████  │
│  ██████████████    ████  ██    ████  ██  ██████  ██  ████  ████    ████████    ████  ██  ██████████  │
│  ██          ██      ████  ████  ████        ██      ██████  ██████    ████      ██      ██          │
│  ██  ██████  ██    ████  ██        ██  ██    ████████████████████████  ████  ██████████████    ████  │
│  ██  ██████  ██      ██    ████  ██    ██              ██                ██    ████  ████████    ██  │
│  ██  ██████  ██  ██████      ██    ██  ██        ██████████      ██    ████      ██  ██████  ██  ██  │
│  ██          ██  ██  ████  ██████  ██  ████████  ██  ██████      ██████  ██  ██████        ██        │
│  ██████████████    ██    ██  ██████      ████        ██  ██  ██  ██████  ██████        ██████    ██  │
│                                                                                                      │
└──────────────────────────────────────────────────────────────────────────────────────────────────────┘
