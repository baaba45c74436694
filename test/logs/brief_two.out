lines 3-15: https://pay.example.com/c/42
lines 20-30: PAY 12.50 EUR
