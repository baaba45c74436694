lines 1-1: not decoded: unsupported encoding: Kanji
