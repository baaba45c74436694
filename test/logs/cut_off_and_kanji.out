lines 2-20: 00020101021226270015com.example.pay01044711520454115303978540512.505802PT5908Café Lua6006Lisboa6304EC70
lines 21-31: not decoded: unsupported encoding: Kanji
