// Why a field's runs read each bit of a word with the weight that its order gives it.

part of field

spec fn mask_with(numbers: [BitNumber]) -> u64 {
  last = numbers.last() else return 0
  mask_with(numbers[..numbers.size - 1]) | bit(last)
}

spec fn moved_bit(word: u64, position: Int, number: BitNumber) -> u64 {
  if has_bit(word, position) { bit(number) } else { 0 }
}

// Moves a word's bits into a value one at a time.
spec fn placed(word: u64, positions: [Int], order: [BitNumber]) -> u64 {
  claim result & ~mask_with(order) == 0

  last = order.last() else return 0
  placed(word, positions, order[..order.size - 1])
    | moved_bit(word, positions.get(order.size - 1) else -1, last)
}

proof fn mask_has_its_numbers(numbers: [BitNumber]) {
  claim every k in 0..64 { has_bit(mask_with(numbers), k) == numbers.has(k) }

  if numbers.last() is some(last) {
    earlier = numbers[..numbers.size - 1]
    mask_has_its_numbers(earlier)
  }
}

proof fn run_takes_bit(
  earlier: u64,
  word: u64,
  mask: u64,
  position: BitNumber,
  number: BitNumber,
  rotation: BitNumber,
) {
  require bit(position).rotate_right(rotation) == bit(number)
  claim earlier | (word & (mask | bit(position))).rotate_right(rotation)
    == (earlier | (word & mask).rotate_right(rotation)) | moved_bit(word, position, number)

  rotation_keeps_masks(word & mask, word & bit(position), rotation)
}

proof fn placed_bits_add_up(word: u64, positions: [Int], order: [BitNumber], is_signed: Bool) {
  require positions.size == order.size, has_no_repeats(order)

  spec sign_bit = if is_signed { highest_bit(mask_with(order)) } else { 0 }
  claim decode(placed(word, positions, order), sign_bit)
    == value_of(word, positions, order, is_signed)

  prove every number in order {
    decode(bit(number), sign_bit) == weight(number, order, is_signed)
  } by {
    mask_has_its_numbers(order)
    highest_bit_is_the_sign(mask_with(order), number)
  }

  first_bits_add_up(word, positions, order, is_signed, sign_bit, order.size)
}

proof fn first_bits_add_up(
  word: u64,
  positions: [Int],
  order: [BitNumber],
  is_signed: Bool,
  sign_bit: u64,
  count: Int,
) {
  require 0 <= count <= order.size, positions.size == order.size, has_no_repeats(order)
  require every number in order {
    decode(bit(number), sign_bit) == weight(number, order, is_signed)
  }

  decreases count
  claim decode(placed(word, positions, order[..count]), sign_bit) == range_list(0, count).sum(i => {
    if has_bit(word, positions[i]) { weight(order[i], order, is_signed) } else { 0 }
  })

  if count > 0 {
    earlier = order[..count - 1]
    first_bits_add_up(word, positions, order, is_signed, sign_bit, count - 1)
    mask_has_its_numbers(earlier)
    prove not has_bit(mask_with(earlier), order[count - 1])
    new_bit_adds_its_weight(
      placed(word, positions, earlier),
      mask_with(earlier),
      order[count - 1],
      sign_bit,
    )
  }
}

proof fn new_bit_adds_its_weight(bits: u64, mask: u64, number: BitNumber, sign_bit: u64) {
  require bits & ~mask == 0, not has_bit(mask, number)
  claim decode(bits | bit(number), sign_bit)
    == decode(bits, sign_bit) + decode(bit(number), sign_bit) by bits
}

proof fn highest_bit_is_the_sign(mask: u64, number: BitNumber) {
  require has_bit(mask, number)

  spec top = mask.bit_width() - 1
  claim number <= top < 64 and has_bit(mask, top) by bits
  claim every k in 0..64 {
    if has_bit(mask, k) { k <= top }
  } by bits

  claim decode(bit(number), highest_bit(mask))
    == (if number == top { -(1 << number) } else { 1 << number }) by bits
  claim decode(bit(number), 0) == 1 << number by bits
}
