lines 2-22: PAY 3877
lines 3-23: PAY 1700
