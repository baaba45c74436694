lines 2-8: not decoded: unsupported size: Micro QR (13x13)
lines 12-24: not decoded: damaged: neither copy of the format can be read
