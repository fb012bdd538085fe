// Converts either kind of table to another unit of pressure.

part of steamsearch

// Why a unit was refused. If both numbers are at fault, it names the factor.
pub type BadUnit = bad_factor | bad_offset

BadUnit is Shown {
  fn text(self) -> Text {
    match self {
      :bad_factor => "the factor has to be finite and greater than zero"
      :bad_offset => "the offset has to be finite"
    }
  }
}

// Returns a new table whose keys are `key * factor + offset`, in linear time. Rounding or overflow
// can make two of them equal, and then they're refused as they would be by `Table.new`.
pub fn Table.converted(self, factor: F64, offset: F64) -> Table fails BadUnit | BadKey {
  spec keys = @keys_in_unit(factor, offset)
  claim terminates
  claim succeeds == (is_good_unit(factor, offset) and is_strictly_increasing(keys))
  claim if fails BadUnit(refusal) { is_first_unit_fault(factor, offset, refusal) }
  claim if fails BadKey(refusal) {
    is_good_unit(factor, offset) and is_first_fault(keys, refusal)
  }

  claim if succeeds { result.size() == @size() }
  claim if succeeds {
    every position in 0..@size() {
      identical(result.key(position), @key(position) * factor + offset)
    }
  }

  Table(@converted_keys(factor, offset))
}

// Returns a new table with the same columns, whose keys are `key * factor + offset`, in linear
// time. Keys that become equal or infinite are refused, as they would be by `PropertyTable.new`.
pub fn PropertyTable.converted(self, factor: F64, offset: F64) -> PropertyTable
    fails BadUnit | BadTable {
  spec new_keys = range_list(0, @size()).map(position => @key(position) * factor + offset)
  claim terminates
  claim succeeds == (is_good_unit(factor, offset) and are_good_keys(new_keys))
  claim if fails BadUnit(refusal) { is_first_unit_fault(factor, offset, refusal) }
  claim if fails BadTable(refusal) {
    is_good_unit(factor, offset) and is_first_key_fault(new_keys, refusal)
  }

  claim if succeeds {
    result.size() == @size() and result.column_count() == @column_count()
  }

  claim if succeeds {
    every position in 0..@size() {
      identical(result.key(position), @key(position) * factor + offset)
    }
  }

  claim if succeeds {
    every column in 0..@column_count() {
      every position in 0..@size() {
        identical(result.value(column, position), @value(column, position))
      }
    }
  }

  keys = @search.converted_keys(factor, offset)
  prove identical(keys, new_keys)
  search = finite_table(keys)
  var rows = copy @rows
  for position, key in keys { rows.chunk(position, @row_size)[key_index] = key }
  PropertyTable { search, row_size: @row_size, rows }
}

fn Table.converted_keys(self, factor: F64, offset: F64) -> List<F64> fails BadUnit {
  claim succeeds == is_good_unit(factor, offset)
  claim if fails refusal { is_first_unit_fault(factor, offset, refusal) }
  claim if succeeds { result.size == @size() }
  claim if succeeds { identical(result, @keys_in_unit(factor, offset)) }

  if not (factor.is_finite() and factor > 0.0) { fail :bad_factor }
  if not offset.is_finite() { fail :bad_offset }

  // This has to round twice, as callers do with their pressures. `mul_add` would only round once.
  List.filled_by(@size(), position => @key(position) * factor + offset)
}

spec fn Table.keys_in_unit(self, factor: F64, offset: F64) -> [F64] {
  range_list(0, @size()).map(position => @key(position) * factor + offset)
}

spec fn is_good_factor(factor: F64) -> Bool { 0.0 < factor <= F64.max_value() }

spec fn is_good_unit(factor: F64, offset: F64) -> Bool {
  is_good_factor(factor) and offset.is_finite()
}

spec fn is_first_unit_fault(factor: F64, offset: F64, refusal: BadUnit) -> Bool {
  match refusal {
    :bad_factor => not is_good_factor(factor)
    :bad_offset => is_good_factor(factor) and not offset.is_finite()
  }
}
