lines 2-20: version 5 (37x37), level L, mask 3, half blocks
payload (104 bytes): "00020101021226280015com.example.pay0105M0042520454115303978540512.505802PT5909Test Shop6005Porto63040BA0"
payment: valid
  00 format: "01"
  01 use: "12"
  26.00: "com.example.pay"
  26.01: "M0042"
  52 category: "5411"
  53 currency: "978"
  54 amount: "12.50"
  58 country: "PT"
  59 merchant: "Test Shop"
  60 city: "Porto"
  63 checksum: "0BA0"
repaired: nothing
┌──────────────────────────────────────────────────────────────────────────────┐
│                                                                              │
│  ██████████████  ██      ██  ██  ██    ██  ████████  ██  ██  ██████████████  │
│  ██          ██    ██████    ██  ██████  ██    ██    ██      ██          ██  │
│  ██  ██████  ██  ██████    ██  ██    ████        ████  ██    ██  ██████  ██  │
│  ██  ██████  ██  ██████    ██      ████  ██        ████      ██  ██████  ██  │
│  ██  ██████  ██  ██            ████  ██████  ██      ████    ██  ██████  ██  │
│  ██          ██      ██  ██  ██  ██    ████  ██  ████        ██          ██  │
│  ██████████████  ██  ██  ██  ██  ██  ██  ██  ██  ██  ██  ██  ██████████████  │
│                      ████    ██    ██        ██████      ██                  │
│  ████████    ██  ██  ██        ██████  ████████  ██  ██  ████    ██████  ██  │
│  ████  ██████        ██      ██  ██    ██  ████████████  ████      ██  ██    │
│      ██    ██████████████    ██  ████    ██  ████    ██    ██    ████  ██    │
│  ██████  ████    ████  ██  ██  ████      ██      ██████    ██  ██    ██      │
│  ██  ████    ██  ██████  ████  ██████████          ██        ██████  ██  ██  │
│        ██████      ██  ████      ██████████  ██        ████  ██  ██      ██  │
│    ██  ██    ████    ██    ██    ████  ██  ████    ██    ████  ██    ██      │
│  ██████  ██    ██    ██  ██    ██    ████  ████  ██    ██  ████    ██        │
│      ████    ████████  ████████    ████    ██  ████████  ██    ██  ██████    │
│    ██  ████    ██  ██  ██  ████████  ██        ██  ██████    ████    ██████  │
│  ████    ██  ██    ██    ██  ████    ██  ████    ██    ████  ██          ██  │
│  ████  ████      ██████████      ████    ██              ██  ██        ██    │
│  ████      ████████      ██████      ██████████  ██    ██████    ████        │
│  ██            ██  ████████  ██  ██    ██  ████████  ██  ██        ██  ██    │
│        ████  ████████████    ██  ██████    ██  ████  ██  ██  ██        ██    │
│      ██    ██  ██          ██  ████    ████      ████    ████████    ██      │
│  ██████  ██████    ██      ████████████  ██        ██  ██  ████████  ██  ██  │
│    ██    ██      ██        ████████████████████        ████████  ██      ██  │
│    ████████████    ██    ██  ██      ████    ██    ████  ██████████          │
│  ██  ████            ██████  ██████        ████████  ████  ██████  ██    ██  │
│        ██    ██████  ████████              ██  ████    ██████████████████    │
│                  ████████  ██████  ████        ██      ████      ██  ██████  │
│  ██████████████      ██  ████  ██    ██      ██  ██  ██  ██  ██  ██      ██  │
│  ██          ██    ██    ██  ██  ██████      ██████    ████      ██    ██    │
│  ██  ██████  ██      ██  ██  ██    ██  ████████  ██      ████████████    ██  │
│  ██  ██████  ██  ██████████  ██████    ██    ██████  ██      ████████        │
│  ██  ██████  ██  ████  ████      ████          ██    ████  ████  ██  ██      │
│  ██          ██  ██    ██████    ██    ████  ██    ██      ████████  ██      │
│  ██████████████  ██████████████  ██████  ██        ██                ██████  │
│                                                                              │
└──────────────────────────────────────────────────────────────────────────────┘

lines 24-42: version 5 (37x37), level L, mask 6, half blocks
payload (104 bytes): "00020101021226280015com.example.pay0105M0042520454115303978540592.505802PT5909Test Shop6005Porto63040BA0"
payment: invalid
  00 format: "01"
  01 use: "12"
  26.00: "com.example.pay"
  26.01: "M0042"
  52 category: "5411"
  53 currency: "978"
  54 amount: "92.50"
  58 country: "PT"
  59 merchant: "Test Shop"
  60 city: "Porto"
  63 checksum: "0BA0"
  problem: field 63 should be D91F
repaired: nothing
┌──────────────────────────────────────────────────────────────────────────────┐
│                                                                              │
│  ██████████████  ██  ████████      ██    ████    ████        ██████████████  │
│  ██          ██    ████  ██████  ██    ████      ██████      ██          ██  │
│  ██  ██████  ██      ██  ████          ██  ██      ██        ██  ██████  ██  │
│  ██  ██████  ██            ████████████    ████    ██  ████  ██  ██████  ██  │
│  ██  ██████  ██    ██    ██      ██    ████████  ██  ██      ██  ██████  ██  │
│  ██          ██      ████  ████  ██████  ██  ████            ██          ██  │
│  ██████████████  ██  ██  ██  ██  ██  ██  ██  ██  ██  ██  ██  ██████████████  │
│                  ██  ██  ██████      ████    ██    ██    ██                  │
│  ████  ████  ██    ████  ██      ██████████  ██      ██████  ██          ██  │
│    ██████  ██                  ██      ████    ██████  ██  ██    ██  ████    │
│      ████    ██      ██████  ██████████  ██████████  ████  ████  ██    ████  │
│    ██          ████████  ██    ████████████    ██    ██      ██      ██████  │
│  ██          ██  ████  ████  ████    ██  ██  ████    ██  ██████        ████  │
│  ████████      ████████    ██    ██      ██  ████████  ██████  ████    ██    │
│          ████████████    ████  ██████████    ██  ████  ██████████  ████  ██  │
│  ██  ████████    ████    ██  ██  ██  ██████      ██  ██  ██████  ██  ██      │
│  ██      ██  ██    ██████  ██████  ██          ██  ████████  ████    ██████  │
│      ██████      ██      ██  ████████  ██        ██  ████  ██        ██      │
│            ██████████  ██████  ██████████  ██████████████  ████████  ██████  │
│      ████  ██      ████    ██    ██  ██████    ██████    ████  ██        ██  │
│  ████  ████  ██  ██████    ██████        ██  ██          ██████  ██      ██  │
│  ██████████    ██      ████    ██      ████    ████    ██        ██  ████    │
│    ██        ██    ████████  ████████          ██    ██████        ██  ████  │
│    ████  ██    ██████  ████    ████████  ██    ██        ██          ██████  │
│      ████    ████████████      ██    ████    ████    ██████  ██        ████  │
│  ██████  ██            ████  ██████      ████████████  ████    ████    ██    │
│  ████  ████  ██    ██        ████      ██  ████  ████████████  ██████    ██  │
│  ██  ██    ██        ██████              ██    ████      ██████████  ██  ██  │
│  ██  ████████████████  ██  ██  ██    ██        ██        ██████████  ██████  │
│                  ████    ██  ████      ██        ████  ████      ██  ██      │
│  ██████████████      ██████  ██████████████    ██████    ██  ██  ██  ██████  │
│  ██          ██    ██████  ████  ██    ██    ██    ██  ████      ██      ██  │
│  ██  ██████  ██  ██████      ████  ████████  ██        ████████████          │
│  ██  ██████  ██  ██  ██████            ██████  ████    ████  ████    ██      │
│  ██  ██████  ██    ██████      ████████    ██  ████  ██    ██    ██████  ██  │
│  ██          ██  ██  ██          ██████  ██  ██████              ██  ██████  │
│  ██████████████  ██  ██  ██          ████    ████    ██  ████  ████      ██  │
│                                                                              │
└──────────────────────────────────────────────────────────────────────────────┘
