lines 3-17: {"shop":"Café Lua","total":"12.50"}
