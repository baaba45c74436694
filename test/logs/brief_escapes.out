lines 2-16: \x6eot decoded: damaged
lines 20-34: C:\x5cx41\new
lines 38-52: \x1b[2J\x0d\x0alines 1-2: \xff
