lines 1-15: https://pay.example.com/c/42
lines 17-32: {"shop":"Café Lua","total":"12.50"}
lines 34-47: https://pay.example.com/c/42
