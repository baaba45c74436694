lines 2-2: version 2 (25x25), level L, mask 0, half blocks
payload (30 bytes): "https://pay.example.com/c/a1B2"
payment: not an EMV code
repaired: nothing
┌──────────────────────────────────────────────────────┐
│                                                      │
│  ██████████████        ██████████    ██████████████  │
│  ██          ██        ██  ██████    ██          ██  │
│  ██  ██████  ██  ██  ██████  ██  ██  ██  ██████  ██  │
│  ██  ██████  ██    ██  ██    ██████  ██  ██████  ██  │
│  ██  ██████  ██    ████      ████    ██  ██████  ██  │
│  ██          ██      ██████████████  ██          ██  │
│  ██████████████  ██  ██  ██  ██  ██  ██████████████  │
│                  ██    ██  ████████                  │
│  ██████  ██████████        ████████████      ██      │
│  ██  ██  ████  ██  ██            ██████          ██  │
│    ██        ██  ██  ██    ██        ██  ██  ██████  │
│  ██        ██      ██████  ██  ██      ██      ██    │
│  ██    ██  ████      ██  ████    ████████  ██  ████  │
│          ████  ████  ██  ████    ██  ██    ██    ██  │
│  ██          ██            ████  ██    ██    ██████  │
│    ██████████    ████    ████████        ██    ██    │
│  ██    ██████████████████████  ██████████████        │
│                  ██              ██      ████  ████  │
│  ██████████████  ██  ██    ██  ████  ██  ████  ████  │
│  ██          ██  ██  ██    ████  ██      ████  ████  │
│  ██  ██████  ██  ██      ████    ████████████  ██    │
│  ██  ██████  ██    ██    ██        ██  ████████      │
│  ██  ██████  ██  ████          ████      ██      ██  │
│  ██          ██  ██████  ██████████  ██  ████  ██    │
│  ██████████████  ██  ██████████████    ██      ████  │
│                                                      │
└──────────────────────────────────────────────────────┘

lines 3-3: version 8 (49x49), level M, mask 4, half blocks, inverted
payload (150 bytes): "00020101021226280015com.example.pay0105M0042520454115303978540512.505802PT5909Test Shop6010São Mamede62100506ORD12364140002ZH0104测试商店6304620A"
payment: valid
  00 format: "01"
  01 use: "12"
  26.00: "com.example.pay"
  26.01: "M0042"
  52 category: "5411"
  53 currency: "978"
  54 amount: "12.50"
  58 country: "PT"
  59 merchant: "Test Shop"
  60 city: "São Mamede"
  62.05: "ORD123"
  64.00: "ZH"
  64.01: "测试商店"
  63 checksum: "620A"
repaired: nothing
┌──────────────────────────────────────────────────────────────────────────────────────────────────────┐
│                                                                                                      │
│  ██████████████  ██████  ██████      ████  ██      ██████████    ██████  ██      ██  ██████████████  │
│  ██          ██      ██  ██    ████  ██  ████████      ██        ██  ██████████████  ██          ██  │
│  ██  ██████  ██    ██████  ████  ██  ████  ██    ██████      ██  ████          ████  ██  ██████  ██  │
│  ██  ██████  ██  ████████  ██    ██    ██  ██████  ██  ████  ████  ████        ██    ██  ██████  ██  │
│  ██  ██████  ██  ██    ████████  ██  ██████  ██████████  ██████  ██      ██          ██  ██████  ██  │
│  ██          ██  ██    ████████████████  ██  ██      ████          ████  ██  ██      ██          ██  │
│  ██████████████  ██  ██  ██  ██  ██  ██  ██  ██  ██  ██  ██  ██  ██  ██  ██  ██  ██  ██████████████  │
│                  ██    ██████  ██  ████      ██      ████      ████████  ████  ████                  │
│  ██      ██  ████████        ██████████    ████████████    ████████████  ████████  ██████████    ██  │
│  ██    ██████  ████                ██████████    ██  ██  ██  ██████    ██████████    ██████      ██  │
│    ██    ██  ██    ██  ██████  ████          ██    ████████  ██  ██        ██████    ████  ████      │
│  ████      ██  ████  ██          ████  ██  ████  ████████  ██    ██████  ████████████  ████████      │
│    ████  ██████    ██      ██████  ████████████  ████  ██  ████  ██████  ██      ██████  ██████████  │
│  ██  ██████    ████████    ██  ██    ██    ██    ████████  ████    ████      ████    ██        ██    │
│    ██  ██  ████    ██  ████  ██  ██  ██  ████  ██  ████████████    ██████  ████████  ██        ██    │
│  ██              ██  ████  ██████  ████████████  ██      ██    ██    ██  ██  ████  ██  ██████████    │
│  ██    ████  ████  ██    ██  ██████████████████  ████    ████████    ██  ████  ████    ████████  ██  │
│  ████                  ██  ██  ████  ██  ██    ████████  ██          ██  ██  ██      ██████    ██    │
│        ████████████████████████  ████    ██████    ██████      ████    ██      ████  ████  ██████    │
│      ██████        ██████  ██████  ██        ████████        ██    ████  ██    ████    ████████████  │
│  ██████████  ██  ██  ██      ██    ████      ██  ████      ████  ██      ██  ██████  ██████████  ██  │
│  ████            ████        ████████  ████    ██████████    ██████    ████████      ████████████    │
│  ████    ██████████  ██  ██████    ██      ████████████  ██████        ██  ████████████████  ████    │
│  ██  ██  ██      ██  ██  ██    ██████████  ████      ██        ████████  ████  ████      ██████      │
│  ██    ████  ██  ██          ██              ██  ██  ██      ██████      ██  ██  ██  ██  ██████      │
│  ████    ██      ██  ██████  ████    ██████  ██      ████    ██        ████████  ██      ██  ████    │
│    ██  ████████████  ██    ██        ██      ██████████████  ████      ██  ████  ██████████  ████    │
│    ██  ██  ██                  ██  ████    ██      ██████    ██  ██████  ██      ██████      ████    │
│  ████    ██████████    ██      ████████████    ██  ██████  ████  ██████  ██████      ██    ██    ██  │
│      ██████    ██████    ██      ████  ████      ██████    ████  ██  ██    ████      ████████  ██    │
│    ██  ██    ██████  ████  ██████████████    ████  ██  ██  ██████  ██      ██████████  ██  ██  ██    │
│    ██  ██  ██    ████  ██  ████            ██  ██    ██          ██  ██  ██  ██      ██    ████████  │
│      ████████████  ████  ████  ██  ████  ████  ██    ██  ████████  ██    ██████  ██  ██    ████████  │
│  ██████            ██  ████  ████    ██  ██      ██  ████      ████  ████████████    ██  ██    ██    │
│  ██    ██    ██      ██████  ██    ██  ████  ████        ████    ████████  ██████  ██  ██  ██████    │
│        ██████        ████  ████  ██    ██████  ██  ██████    ██  ██████  ██      ██  ████  ████      │
│  ████  ████  ██          ██              ██    ██  ██████      ████      ████      ████    ████  ██  │
│  ████████████  ████    ██      ██████    ██  ██  ██  ██    ████          ████████  ████████    ██    │
│    ██      ██████    ████  ██████  ████        ██        ██████████    ██  ██████  ██      ██████    │
│    ██████            ██  ██████            ██  ██  ████    ██  ████████  ████    ██  ██    ████      │
│  ██████      ████        ██  ██    ████      ██████████      ██████████  ██████  ██████████████████  │
│                  ██████  ██          ██████████      ████    ██  ██    ████████████      ████  ██    │
│  ██████████████  ██        ████  ██  ████  ████  ██  ██  ██  ██  ██    ██  ████████  ██  ████████    │
│  ██          ██        ██████  ████      ██████      ██        ████████  ████  ████      ██  ██      │
│  ██  ██████  ██  ██████  ██    ████    ██████████████████  ████████████  ████    ██████████  ██  ██  │
│  ██  ██████  ██    ██    ██  ██████████  ████      ██████  ████  ████      ████████  ██    ██  ████  │
│  ██  ██████  ██      ██  ██  ████  ████      ██    ████  ██████    ██  ██  ██████████      ████████  │
│  ██          ██      ████  ████████        ██  ██      ██        ████    ██    ████      ████████    │
│  ██████████████  ████████████  ████    ██████  ██      ████        ████  ██████    ████████████████  │
│                                                                                                      │
└──────────────────────────────────────────────────────────────────────────────────────────────────────┘
