// The standard's rules for blocks, for the claims. They use none of the repair's code or tables.
part of blocks

// The blocks that a code's codewords hold.
pub spec fn blocks_in(codewords: [u8], version: Version, level: Level) -> List<List<u8>> {
  shape = shape_of(version, level)
  range_list(0, shape.block_count).map(b => shape.block_in(codewords, b))
}

// Whether these are all of a code's blocks, and each passes the error-correction check.
pub spec fn are_intact(blocks: [List<u8>], version: Version, level: Level) -> Bool {
  shape = shape_of(version, level)
  blocks.size == shape.block_count and every b in 0..blocks.size {
    blocks[b].size == shape.block_size(b)
      and reed_solomon.passes_check(blocks[b], shape.check_count)
  }
}

// Whether no block differs from its counterpart in more codewords than the code is rated to repair.
pub spec fn are_within_rating(
  some_blocks: [List<u8>],
  others: [List<u8>],
  version: Version,
  level: Level,
) -> Bool {
  some_blocks.size == others.size and every b in 0..others.size {
    reed_solomon.differs_by_at_most(some_blocks[b], others[b], shape_of(version, level).rating)
  }
}

// Each block's data in turn, without its checks.
pub spec fn data_in(blocks: [List<u8>], version: Version, level: Level) -> [u8] {
  blocks.flat_map(block => block[..max(block.size - shape_of(version, level).check_count, 0)])
}

// `check_count` and `rating` are for each block, and `data_count` is for all of them.
spec data Shape { block_count: Int, data_count: Int, check_count: Int, rating: Int }

spec fn shape_of(version: Version, level: Level) -> Shape {
  opaque

  claim result.is_possible() and result.total() == codeword_count(version)

  // No repair is so large that a block could be as near to another one that's intact.
  claim 0 <= 2 * result.rating <= result.check_count

  // The data codewords, the blocks, and the checks that are kept back to catch a wrong repair.
  by_version = match level {
    :low => [(19, 1, 3), (34, 1, 2), (55, 1, 1), (80, 1, 0), (108, 1, 0), (136, 2, 0)]
    :medium => [(16, 1, 2), (28, 1, 0), (44, 1, 0), (64, 2, 0), (86, 2, 0), (108, 4, 0)]
    :quartile => [(13, 1, 1), (22, 1, 0), (34, 2, 0), (48, 2, 0), (62, 4, 0), (76, 4, 0)]
    :high => [(9, 1, 1), (16, 1, 0), (26, 2, 0), (36, 4, 0), (46, 4, 0), (60, 4, 0)]
  }

  (data_count, block_count, kept_back) = by_version[version - 1]
  check_count = (codeword_count(version) - data_count) / block_count
  Shape { block_count, data_count, check_count, rating: (check_count - kept_back) / 2 }
}

spec fn Shape.is_possible(self) -> Bool {
  @block_count is 1 | 2 | 4 and @block_count <= @data_count <= 172 and 0 <= @check_count <= 30
}

spec fn Shape.total(self) -> Int { @data_count + @block_count * @check_count }

// The first blocks are short, and the rest have one more data codeword.
spec fn Shape.short_size(self) -> Int { @data_count / max(@block_count, 1) }
spec fn Shape.short_count(self) -> Int { @block_count - @data_count % max(@block_count, 1) }
spec fn Shape.data_size(self, b: Int) -> Int { @short_size() + Int(b >= @short_count()) }
spec fn Shape.block_size(self, b: Int) -> Int { @data_size(b) + @check_count }

// Where codeword `i` of block `b` is drawn. The blocks take turns, with all the data first.
spec fn Shape.position(self, b: Int, i: Int) -> Int {
  if i < @short_size() { return i * @block_count + b }
  if i < @data_size(b) { return @short_size() * @block_count + b - @short_count() }
  @data_count + (i - @data_size(b)) * @block_count + b
}

spec fn Shape.block_in(self, codewords: [u8], b: Int) -> List<u8> {
  range_list(0, @block_size(b)).map(i => codewords.get(@position(b, i)) else 0)
}
