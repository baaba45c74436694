lines 3-13: not decoded: unsupported encoding: Kanji
lines 17-29: https://pay.example.com/c/42
lines 33-43: not decoded: damaged: the error-correction check failed
