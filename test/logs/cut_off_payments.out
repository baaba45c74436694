lines 2-20: 00020101021226270015com.example.pay01044711520454115303978540512.505802PT5908Café Lua6006Lisboa6304EC70
payment: valid
lines 21-38: 00020101021226270015com.example.pay01044711520454115303978540512,505802PT5908Café Lua6304B162
payment: invalid
  problem: field 54 has a bad value
  problem: field 60 is missing
