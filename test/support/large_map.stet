// A map of a million entries, keyed by region, day and product. Each column counts from 1, and each
// entry's value is its position in key order.
import skipscan { Column, CompoundMap, Value }

const regions = 20
pub const days = 500
pub const products = 100
pub const size = regions * days * products

pub fn key_of(n: Int) -> [Value; 3] {
  [:int(1 + n / (days * products)), :int(1 + n / products % days), :int(1 + n % products)]
}

pub fn full_map() -> CompoundMap<Int> {
  var map =
    CompoundMap<Int>.new(["region", "day", "product"].map(name => Column { name, kind: :int }))
  for n in 0..size { _ = map.put(key_of(n), n) }
  map
}
