lines 3-21: 00020101021226270015com.example.pay01044711520454115303978540512.505802PT5908Café Lua6006Lisboa6304EC70
payment: valid
