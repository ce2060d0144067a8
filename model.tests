// The spec's steps, done literally and slowly: one padded list, one Hadamard matrix, and dealing by
// position. It imports nothing from the real code, so that one slip can't change both.

import crc
import math
import splitmix

// The table that a record is padded to.
pub data Shape { sample_count: Int, packet_count: Int, row_size: Int }

// The shortest rows that hold the samples, and leave the spare ones empty.
pub fn Shape.shortest(sample_count: Int, packet_count: Int, spare: Int) -> Shape {
  row_size = List
      .filled_by(25, bits => 1 << bits)
      .first_where(size => size * (packet_count - spare) >= sample_count)
    else panic("the model only takes short records")
  Shape { sample_count, packet_count, row_size }
}

pub fn Shape.sending_order(self) -> List<Int> {
  List.filled_by(@packet_count, row => row).sorted_by(row => splitmix.mix(u64(row) + 1))
}

// Rows with fewer one bits are padding first, and a tie goes to the one that's sent sooner.
pub fn Shape.data_rows(self) -> List<Int> {
  var rows = List<Int>()
  for ones in 0..=8 {
    rows.extend(@sending_order().filter(row => row.count_ones() == ones))
  }

  while (rows.size - 1) * @row_size >= @sample_count { _ = rows.remove(0) }
  rows
}

// Whether a column has a sample in the last data row. In version 2, each column earns an equal part
// of that row's samples, and gets one whenever the parts so far make another whole.
fn Shape.is_full(self, column: Int, version: Int) -> Bool {
  count = (@sample_count - 1) % @row_size + 1
  if version == 1 { column < count } else { column * count % @row_size + count >= @row_size }
}

pub data Model {
  mean: Int,
  places: List<Int>,  // Where each sample is in the padded list.
  signs: List<Int>,   // What each sample is multiplied by.
  centered: List<Int>,
  dealt: List<List<Int>>,  // Which coefficients each packet has.
}

pub fn Model.new(samples: [i32], shape: Shape, record_id: u32, version: Int = 2) -> Model {
  var bytes = List<u8>()
  for sample in samples { bytes.put_le32(u32.wrap(sample)) }
  var state = (u64(record_id) << 32) + u64(crc.crc32c(0, bytes)), words = List<u64>()
  first = if version == 1 { 0 } else { Int(splitmix.mix(state) % u64(max(samples.size, 1))) }
  for _ in 0..264 * shape.row_size.ceil_div(64) { words.push(splitmix.next(edit state)) }

  var places = List<Int>(), signs = List<Int>()
  data_rows = shape.data_rows()
  for column in 0..shape.row_size {
    for i, row in data_rows {
      if i == data_rows.size - 1 and not shape.is_full(column, version) { continue }
      places.push(row * shape.row_size + column)
      signs.push(1 - 2 * random_bit(words, 8 + row, column))
    }
  }

  // The first place is for that sample, and the earlier samples come last.
  places = places.last_items(first) + places[..samples.size - first]
  signs = signs.last_items(first) + signs[..samples.size - first]

  dealt = shape.sending_order().map(row => List.filled_by(shape.row_size, column => {
    var twist = 0
    for bit in 0..8 { twist += random_bit(words, bit, column) << bit }
    (row ^ (twist % shape.packet_count)) * shape.row_size + column
  }))

  mean = samples.sum(sample => Int(sample)).floor_div(max(samples.size, 1))
  Model { mean, places, signs, centered: samples.map(sample => Int(sample) - mean), dealt }
}

fn random_bit(words: [u64], index: Int, column: Int) -> Int {
  Int((words[264 * (column / 64) + index] >> (column % 64)) & 1)
}

// What each centered sample is multiplied by, to make this coefficient.
pub fn Model.equation(self, coefficient: Int) -> List<Int> {
  List.filled_by(@places.size, i => {
    if (@places[i] & coefficient).count_ones() % 2 == 0 { @signs[i] } else { -@signs[i] }
  })
}

pub fn Model.coefficient(self, coefficient: Int) -> Int {
  var total = 0
  for i, factor in @equation(coefficient) { total += factor * @centered[i] }
  total
}

// Returns an orthonormal basis for the equations in these packets. They determine the record if it
// has a vector for each sample. An equation within `tolerance` of the earlier ones is left out.
pub fn Model.basis(self, numbers: [Int], tolerance: F64 = 1e-6) -> List<List<F64>> {
  var basis = List<List<F64>>()
  for coefficient in numbers.flat_map(number => @dealt[number]) {
    var vector = @equation(coefficient).map(factor => F64(factor))
    for earlier in basis {
      overlap = math.dot(vector, earlier)
      for i in 0..vector.size { vector[i] -= overlap * earlier[i] }
    }

    length = math.dot(vector, vector).sqrt()
    if length > tolerance { basis.push(vector.map(item => item / length)) }
  }

  basis
}

// The least-squares estimate is the part of the record that lies along the equations that arrived.
pub fn Model.estimate(self, basis: [List<F64>]) -> List<F64> {
  record = @centered.map(value => F64(value))
  var estimate = List.filled(record.size, F64(@mean))
  for direction in basis {
    overlap = math.dot(record, direction)
    for i in 0..record.size { estimate[i] += overlap * direction[i] }
  }

  estimate
}

// Of the records that satisfy the equations, returns the least rough, and in a tie the one that's
// nearest the least-squares estimate.
pub fn Model.least_rough(self, basis: [List<F64>]) -> List<F64> {
  // These are all the changes that the equations allow, made to bend at right angles to each other.
  // Those that don't bend at all are the ties.
  var changes = List<List<F64>>(), changes_bends = List<List<F64>>(), ties = List<List<F64>>()
  for free in complement(basis, @places.size) {
    var change = copy free
    for _ in 0..2 {
      bent = bends(change)
      for i, earlier in changes {
        subtract(edit change, math.dot(bent, changes_bends[i]), earlier)
      }
    }

    size = norm(bends(change))
    if size > 1e-11 * norm(change) {
      changes.push(change.map(item => item / size))
      changes_bends.push(bends(change).map(item => item / size))
    } else {
      ties.push(unit(without(change, ties)))
    }
  }

  var record = @estimate(basis)
  for i, change in changes {
    subtract(edit record, math.dot(bends(record), changes_bends[i]), without(change, ties))
  }

  record
}

// Returns the smooth estimate before rounding, and how far it is from the least-squares one.
pub fn Model.smooth_estimate(self, basis: [List<F64>]) -> (List<F64>, F64) {
  plain = @estimate(basis)
  target = @least_rough(basis)
  error = norm(List.filled_by(plain.size, i => F64(@centered[i] + @mean) - plain[i]))
  way = List.filled_by(plain.size, i => target[i] - plain[i])
  part = if norm(way) > error { error / norm(way) } else { 1.0 }
  moved = part * norm(way) / F64(plain.size).sqrt()
  (List.filled_by(plain.size, i => plain[i] + part * way[i]), moved)
}

// Whether this many independent equations are too few to guess a smooth estimate's error from.
pub fn are_too_few(equations: Int, samples: Int) -> Bool {
  equations <= 4 or F64(equations) <= F64(samples) / 8.0
}

// README.md's guess at the error of an unrounded smooth estimate, before it's limited.
pub fn guessed_error(estimate: [F64], equations: Int) -> F64 {
  differences = bends(bends(estimate))
  missing = 1.0 - F64(equations) / F64(estimate.size)
  (missing / F64(differences.size)).sqrt() * norm(differences) / (6.0 * (1.0 - missing).powi(2))
}

// An orthonormal basis for all that's at right angles to this one.
fn complement(basis: [List<F64>], size: Size) -> List<List<F64>> {
  var all = copy basis
  for at in 0..size {
    if all.size == size { break }
    rest = without(List.filled_by(size, i => if i == at { 1.0 } else { 0.0 }), all)
    if norm(rest) > 1e-2 { all.push(unit(rest)) }
  }

  all.split_off(basis.size)
}

// The second pass removes what the first one's rounding leaves.
pub fn without(vector: [F64], basis: [List<F64>]) -> List<F64> {
  var rest = copy vector
  for _ in 0..2 {
    for direction in basis { subtract(edit rest, math.dot(rest, direction), direction) }
  }

  rest
}

fn subtract(edit vector: [F64], factor: F64, other: [F64]) {
  for i in 0..vector.size { vector[i] -= factor * other[i] }
}

pub fn bends(record: [F64]) -> List<F64> {
  List.filled_by(max(record.size - 2, 0), i => record[i] - 2.0 * record[i + 1] + record[i + 2])
}

pub fn norm(vector: [F64]) -> F64 { math.dot(vector, vector).sqrt() }

fn unit(vector: [F64]) -> List<F64> {
  length = norm(vector)
  vector.map(item => item / length)
}
