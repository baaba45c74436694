lines 2-2: PAY 12.50 EUR
lines 2-2: https://pay.example.com/c/42
lines 5-15: 
