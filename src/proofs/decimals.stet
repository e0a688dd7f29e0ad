part of decimals

pub spec fn last_digits(n: Int, count: Int) -> [u8] {
  decreases count
  claim result.size == max(count, 0)

  if count <= 0 { [] } else { last_digits(n / 10, count - 1) + [u8(48 + n.floor_mod(10))] }
}

pub proof fn long_decimal(leading: Int, ending: Int, count: Int) {
  require leading > 0, 0 <= count <= 8, 0 <= ending < 10.power(count)
  decreases count
  claim signed_decimal(leading * 10.power(count) + ending)
    == signed_decimal(leading) + last_digits(ending, count)

  if count > 0 { long_decimal(leading, ending / 10, count - 1) }
}
