lines 2-12: not decoded: unsupported encoding: ECI 20
lines 16-26: not decoded: unsupported encoding: structured append
lines 30-40: not decoded: unsupported encoding: FNC1
lines 44-54: not decoded: malformed: the error-correction check passed, but the data isn't valid
