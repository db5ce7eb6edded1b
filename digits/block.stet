// Eight words of digits, which are worked on side by side in a vector.

must only panic explicitly

pub type Block = [u64; 8]

// A lane for each byte of a block.
pub type Lanes = [u8; 64]

pub inline fn load(words: [u64], start: Size) -> Block {
  require start + 8 <= words.size
  claim every k in 0..8 { result[k] == words[start + k] }

  var block: Block = [0; 8]
  for k in 0..8 { block[k] = words[start + k] }
  block
}

// Like load, with zeros for any words that are past the end.
pub inline fn load_padded(words: [u64], start: Size) -> Block {
  claim every k in 0..8 {
    result[k] == if start + k < words.size { words[start + k] } else { 0 }
  }

  if start + 8 <= words.size { return load(words, start) }

  // Choosing each word's lane keeps the block in a register, where an index wouldn't.
  var block: Block = [0; 8]
  for i in start..words.size {
    word = words[i]
    for k in 0..8 {
      block[k] = if start + k == i { word } else { block[k] }
    }
  }

  block
}

pub inline fn store(edit words: [u64], start: Size, block: Block) {
  require start + 8 <= words.size
  claim every i in 0..words.size {
    words[i] == if start <= i < start + 8 { block[i - start] } else { (old words)[i] }
  }

  for k in 0..8 { words[start + k] = block[k] }
}

// Returns the word that's below each of a block's words.
pub inline fn words_below(block: Block, block_below: Block) -> Block {
  var below: Block = [0; 8]
  for k in 0..8 {
    below[k] = if k == 0 { block_below[7] } else { block[k - 1] }
  }

  below
}

// Returns the block's bytes, the lowest first.
pub inline fn bytes(block: Block) -> Lanes {
  claim every k in 0..64 { result[k] == byte(block, k) }

  var lanes: Lanes = [0; 64]
  for k in 0..64 { lanes[k] = u8.wrap(block[k / 8] >> (8 * (k % 8))) }
  lanes
}

pub inline fn of_bytes(lanes: Lanes) -> Block {
  claim every k in 0..64 { byte(result, k) == lanes[k] }

  var block: Block = [0; 8]
  for k in 0..8 {
    var word: u64 = 0
    for j in 0..8 { word |= u64(lanes[8 * k + j]) << (8 * j) }
    block[k] = word
  }

  block
}

pub inline fn reversed(lanes: Lanes) -> Lanes {
  claim every k in 0..64 { result[k] == lanes[63 - k] }

  var turned: Lanes = [0; 64]
  for k in 0..64 { turned[k] = lanes[63 - k] }
  turned
}

pub spec fn byte(block: Block, index: Int) -> u8 {
  require 0 <= index < 64

  u8.wrap(block[index / 8] >> (8 * (index % 8)))
}
