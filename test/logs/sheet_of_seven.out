lines 2-14: p35196
lines 2-26: p79483
lines 2-16: p58540
lines 29-49: p80932
lines 29-45: p9173
lines 52-64: p68360
lines 52-68: p92128
