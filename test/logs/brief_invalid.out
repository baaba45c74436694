lines 3-21: 00020101021226270015com.example.pay01044711520454115303978540512,505802PT5908Café Lua6304B162
payment: invalid
  problem: field 54 has a bad value
  problem: field 60 is missing
lines 25-37: https://pay.example.com/c/42
payment: not an EMV code
lines 41-59: 00020101021226270015com.example.pay01044711520454115303978540512.505802PT5908Café Lua6006Lisboa63040000
payment: invalid
  problem: field 63 should be EC70
