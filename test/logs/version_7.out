lines 3-25: version 7 (45x45), level L, mask 2, half blocks, inverted, turned 90° clockwise
payload (137 bytes): "00020126580014br.gov.bcb.pix0136123e4567-e12b-12d1-a456-4266554400005204000053039865802BR5913Fulano de Tal6008BRASILIA62070503***63041D3D"
repaired: 11 squares (## is now dark, ░░ is now light)
┌──────────────────────────────────────────────────────────────────────────────────────────────┐
│                                                                                              │
│  ██████████████    ████████      ████      ██████        ██  ██    ██░░  ██  ██████████████  │
│  ██          ██  ██      ████  ████  ██    ████  ██  ██    ██      ██  ##    ██          ██  │
│  ██  ██████  ██      ██    ██    ██    ██  ██    ██    ██  ██████████  ██░░  ██  ██████  ██  │
│  ██  ██████  ██  ██████████      ██  ████████████████                ░░████  ██  ██████  ██  │
│  ██  ██████  ██        ██  ██████  ██    ██████████          ██      ██████  ██  ██████  ██  │
│  ██          ██  ██    ██      ██    ██  ██      ████████████  ██████        ██          ██  │
│  ██████████████  ██  ##  ██  ██  ██  ██  ██  ██  ██  ██  ██  ██  ██  ██  ██  ██████████████  │
│                      ████  ██  ██  ██    ██      ██████  ██  ██████  ████                    │
│  ██████████  ████████  ████        ████  ████████████  ██  ████      ██    ██  ██  ██  ██    │
│    ██          ██  ████    ██  ██    ████  ██      ██  ████  ██    ░░  ████    ██      ████  │
│            ██████      ████        ████          ██  ██    ██    ██  ████  ██████  ████      │
│  ████              ██  ██    ████      ██  ██  ██  ██  ██    ██  ████  ████          ██      │
│    ██  ████  ██      ██████      ██  ████  ████  ██  ██      ████            ██    ██        │
│    ██  ██  ██░░██    ████  ██████  ██      ████        ██    ████      ████    ████  ██████  │
│  ██  ██████  ██  ██    ██████████  ████████████████████  ████      ██████████████            │
│        ██      ████  ██      ████    ██    ██      ██    ██  ██████    ████      ██  ██████  │
│    ██████████████    ████████████    ████  ████  ████  ██  ██  ██  ████        ██  ██        │
│  ██████  ██      ████  ██        ██  ██████  ████            ████  ██  ████    ██      ████  │
│      ██    ████████  ██████    ████████████      ██████    ██    ██████    ████████  ██      │
│    ██  ████      ██              ██              ██    ██    ██  ██  ████  ██  ██    ██      │
│  ██████████████████    ██        ██  ██  ██████████  ██      ████  ██████████████████        │
│        ████      ██  ██    ██████  ██    ██      ██          ██        ████      ██  ██████  │
│  ████  ████  ██  ██            ██  ██  ████  ██  ████████████  ██  ████████  ██  ██  ██      │
│  ██████  ██      ██        ██  ██        ██      ██      ██████  ██  ██  ██      ██  ██      │
│  ██████  ██████████████  ██        ██    ████████████  ██      ██  ████  ████████████        │
│        ████    ██  ██████  ██  ██    ████  ████  ██    ██    ██        ██  ██      ████████  │
│    ██  ██████████          ██      ████    ██████  ████    ██      ████  ██    ████          │
│  ████████  ██  ██████████      ██  ████████████  ██    ██      ██    ████████████    ██      │
│  ██        ████████    ██        ██  ██  ████  ████          ████    ██  ██      ████        │
│          ██        ████  ████████  ██  ██    ██  ██      ██████    ██  ██████  ██    ██████  │
│  ██  ██  ██  ██          ████████    ██    ██  ██  ██████    ██    ████  ██        ████      │
│  ██  ██████          ██  ██  ████  ████          ██      ██  ████████      ████      ██████  │
│  ████    ██████  ████████████████    ██  ████  ████  ████  ██████  ████      ██  ████  ░░░░  │
│          ██      ██████  ██      ████████    ████████        ██  ██    ██████  ██  ████████  │
│          ██  ████  ████████    ████████  ██    ██    ██    ██  ████████        ██  ████      │
│    ██##████    ████      ██      ██████  ██████  ████        ██  ████  ██  ██████    ████    │
│  ██    ████  ████  ██  ██        ██  ██  ██████████████            ██    ████████████    ██  │
│                  ██████  ████████  ██  ████      ██        ██████        ██      ██  ██████  │
│  ██████████████  ██  ██  ██    ██  ██  ████  ██  ████████  ██████  ████████  ##  ██          │
│  ██          ██      ██  ████            ██      ██    ████  ██  ████    ██      ██  ████    │
│  ██  ██████  ██  ██  ██  ██        ██    ██████████  ██              ██  ████████████  ██    │
│  ██  ██████  ██  ██  ████  ██  ██    ████████  ████      ██  ██  ██    ██  ██    ██          │
│  ██  ██████  ██  ██████            ████      ████    ████  ██      ████  ██    ██    ██  ██  │
│  ██          ██  ██    ██      ██    ██████    ██      ██    ██  ██    ██████  ████  ██      │
│  ██████████████  ██  ████        ██  ██    ██    ██            ██  ██    ██  ██    ██  ██    │
│                                                                                              │
└──────────────────────────────────────────────────────────────────────────────────────────────┘
