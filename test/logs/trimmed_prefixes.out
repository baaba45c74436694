lines 1-13: https://pay.example.com/c/42
lines 15-27: https://pay.example.com/c/42
lines 29-41: https://pay.example.com/c/42
