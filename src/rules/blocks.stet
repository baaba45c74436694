// The standard's rules for blocks, for the claims. They use none of the repair's code or tables.
part of blocks

// The blocks that a code's codewords hold.
pub spec fn blocks_in(codewords: [u8], version: Version, level: Level) -> List<List<u8>> {
  shape = shape_of(version, level)
  range_list(0, shape.block_count).map(b => shape.block_in(codewords, b))
}

// Whether these are all of a code's blocks, and each passes the error-correction check.
pub spec fn are_intact(blocks: [List<u8>], version: Version, level: Level) -> Bool {
  shape = shape_of(version, level)
  blocks.size == shape.block_count and every b in 0..blocks.size {
    blocks[b].size == shape.block_size(b)
      and reed_solomon.passes_check(blocks[b], shape.check_count)
  }
}

// Whether no block differs from its counterpart in more codewords than the code is rated to repair.
pub spec fn are_within_rating(
  some_blocks: [List<u8>],
  others: [List<u8>],
  version: Version,
  level: Level,
) -> Bool {
  some_blocks.size == others.size and every b in 0..others.size {
    reed_solomon.differs_by_at_most(some_blocks[b], others[b], shape_of(version, level).rating)
  }
}

// Each block's data in turn, without its checks.
pub spec fn data_in(blocks: [List<u8>], version: Version, level: Level) -> [u8] {
  blocks.flat_map(block => block[..max(block.size - shape_of(version, level).check_count, 0)])
}

// `check_count` and `rating` are for each block, and `data_count` is for all of them.
spec data Shape { block_count: Int, data_count: Int, check_count: Int, rating: Int }

spec fn shape_of(version: Version, level: Level) -> Shape {
  opaque

  claim result.is_possible() and result.total() == codeword_count(version)

  // No repair is so large that a block could be as near to another one that's intact.
  claim 0 <= 2 * result.rating <= result.check_count

  // The data codewords and the blocks, at levels L, M, Q and H.
  by_level = match version {
    1 => [(19, 1), (16, 1), (13, 1), (9, 1)]
    2 => [(34, 1), (28, 1), (22, 1), (16, 1)]
    3 => [(55, 1), (44, 1), (34, 2), (26, 2)]
    4 => [(80, 1), (64, 2), (48, 2), (36, 4)]
    5 => [(108, 1), (86, 2), (62, 4), (46, 4)]
    6 => [(136, 2), (108, 4), (76, 4), (60, 4)]
    7 => [(156, 2), (124, 4), (88, 6), (66, 5)]
    8 => [(194, 2), (154, 4), (110, 6), (86, 6)]
    9 => [(232, 2), (182, 5), (132, 8), (100, 8)]
    10 => [(274, 4), (216, 5), (154, 8), (122, 8)]
    11 => [(324, 4), (254, 5), (180, 8), (140, 11)]
    12 => [(370, 4), (290, 8), (206, 10), (158, 11)]
    13 => [(428, 4), (334, 9), (244, 12), (180, 16)]
    14 => [(461, 4), (365, 9), (261, 16), (197, 16)]
    15 => [(523, 6), (415, 10), (295, 12), (223, 18)]
    16 => [(589, 6), (453, 10), (325, 17), (253, 16)]
    17 => [(647, 6), (507, 11), (367, 16), (283, 19)]
    18 => [(721, 6), (563, 13), (397, 18), (313, 21)]
    19 => [(795, 7), (627, 14), (445, 21), (341, 25)]
    20 => [(861, 8), (669, 16), (485, 20), (385, 25)]
    21 => [(932, 8), (714, 17), (512, 23), (406, 25)]
    22 => [(1006, 9), (782, 17), (568, 23), (442, 34)]
    23 => [(1094, 9), (860, 18), (614, 25), (464, 30)]
    24 => [(1174, 10), (914, 20), (664, 27), (514, 32)]
    25 => [(1276, 12), (1000, 21), (718, 29), (538, 35)]
  }

  // The checks that are kept back to catch a wrong repair.
  kept_back = match (version, level) {
    (1, :low) => 3
    (1, :medium) | (2, :low) => 2
    (1, _) | (3, :low) => 1
    else => 0
  }

  (data_count, block_count) = by_level[3 - Int(level)]
  check_count = (codeword_count(version) - data_count) / block_count
  Shape { block_count, data_count, check_count, rating: (check_count - kept_back) / 2 }
}

spec fn Shape.is_possible(self) -> Bool {
  1 <= @block_count <= @data_count <= 1276 and 0 <= @check_count <= 30
}

spec fn Shape.total(self) -> Int { @data_count + @block_count * @check_count }

// The first blocks are short, and the rest have one more data codeword.
spec fn Shape.short_size(self) -> Int { @data_count / max(@block_count, 1) }
spec fn Shape.short_count(self) -> Int { @block_count - @data_count % max(@block_count, 1) }
spec fn Shape.data_size(self, b: Int) -> Int { @short_size() + Int(b >= @short_count()) }
spec fn Shape.block_size(self, b: Int) -> Int { @data_size(b) + @check_count }

// Where codeword `i` of block `b` is drawn. The blocks take turns, with all the data first.
spec fn Shape.position(self, b: Int, i: Int) -> Int {
  if i < @short_size() { return i * @block_count + b }
  if i < @data_size(b) { return @short_size() * @block_count + b - @short_count() }
  @data_count + (i - @data_size(b)) * @block_count + b
}

spec fn Shape.block_in(self, codewords: [u8], b: Int) -> List<u8> {
  range_list(0, @block_size(b)).map(i => codewords.get(@position(b, i)) else 0)
}
