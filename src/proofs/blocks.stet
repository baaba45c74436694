// Why dealing codewords out in turn puts each where the standard has it.
part of blocks

spec fn Plan.fits(self, shape: Shape) -> Bool {
  @block_count == shape.block_count
    and @check_count == shape.check_count
    and @repair_limit == shape.rating
}

// How many of the first `count` codewords belong to block `b`.
spec fn Shape.dealt(self, b: Int, count: Int) -> Int {
  opaque

  claim if count == 0 and @is_possible() and 0 <= b < @block_count { result == 0 }

  turn = max(@block_count, 1)
  even_count = @short_size() * turn
  if count <= even_count { return (count + turn - 1 - b) / turn }
  if count <= @data_count {
    return @short_size() + Int(0 <= b - @short_count() < count - even_count)
  }

  @data_size(b) + (count - @data_count + turn - 1 - b) / turn
}

proof fn owner_is_next(plan: Plan, shape: Shape, at: Int) {
  require shape.is_possible(), plan.fits(shape), 0 <= at < shape.total()

  spec owner = plan.owner(at, shape.total())
  claim 0 <= owner < shape.block_count
  claim 0 <= shape.dealt(owner, at) < shape.block_size(owner)
  claim shape.position(owner, shape.dealt(owner, at)) == at
  claim every b in 0..shape.block_count {
    shape.dealt(b, at + 1) == shape.dealt(b, at) + Int(b == owner)
  }

  prove every b in 0..shape.block_count {
    shape.dealt(b, at + 1) == shape.dealt(b, at) + Int(b == owner)
  } by {
    one_more_is_dealt(plan, shape, at, b)
  }
}

proof fn one_more_is_dealt(plan: Plan, shape: Shape, at: Int, b: Int) {
  require shape.is_possible(), plan.fits(shape), 0 <= at < shape.total(), 0 <= b < shape.block_count
  claim shape.dealt(b, at + 1) == shape.dealt(b, at) + Int(b == plan.owner(at, shape.total()))

  // The blocks take turns with the data that divides evenly, and start again with the checks.
  turn = shape.block_count
  even_count = shape.short_size() * turn
  prove (even_count + turn - 1 - b) / turn == shape.short_size()
  if at < even_count { takes_turns(turn, at, b) }
  if at >= shape.data_count { takes_turns(turn, at - shape.data_count, b) }
}

// Dealing in turn, the next codeword goes to just one block.
proof fn takes_turns(turn: Int, count: Int, b: Int) {
  require 0 <= b < turn, count >= 0
  claim (count + turn - b) / turn == (count + turn - 1 - b) / turn + Int(b == count % turn)
}

proof fn all_are_dealt(shape: Shape) {
  require shape.is_possible()
  claim every b in 0..shape.block_count { shape.dealt(b, shape.total()) == shape.block_size(b) }
}

proof fn sizes_add_up(shape: Shape, blocks: [List<u8>]) {
  require shape.is_possible(), blocks.size == shape.block_count
  require every b in 0..blocks.size { blocks[b].size == shape.block_size(b) }
  claim blocks.sum(block => block.size) == shape.total()

  first_sizes_add_up(shape, blocks, blocks.size)
}

proof fn first_sizes_add_up(shape: Shape, blocks: [List<u8>], count: Int) {
  require shape.is_possible(), 0 <= count <= blocks.size
  require every b in 0..blocks.size { blocks[b].size == shape.block_size(b) }
  decreases count
  claim blocks[..count].sum(block => block.size)
    == count * (shape.short_size() + shape.check_count) + max(count - shape.short_count(), 0)

  if count > 0 { first_sizes_add_up(shape, blocks, count - 1) }
}
