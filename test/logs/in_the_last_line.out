lines 2-16: https://pay.example/3877
lines 16-30: https://pay.example/1700
