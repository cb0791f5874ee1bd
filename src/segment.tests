import ./columns { Column, Value }
import ./conditions { Condition }
import ./layout { Layout }

// The runs that a crossing of the whole leaf finds, and its count of seeks.
fn crossed(here: Leaf<()>, zoning: Zoning, table: [Zone]) -> (List<(Int, Int)>, Int) {
  var crossing = Crossing {
    leaf: 0,
    at: 0,
    end: here.size(),
    zone: 0,
    seeks: 0,
    walk: proof_only(Walk {}),
    first: proof_only(0),
  }

  var found = Runs.new(true, proof_only(Layout {}), proof_only(zoning.direction))
  crossing.cross(here, zoning, table, edit found)
  (found.list.map(run => (Int(run.at), Int(run.size))), crossing.seeks)
}

fn word(n: Int) -> Value { :text(n.zero_pad(3)) }

test "the table changes no run or seek, even for texts that come after the first 65,536" {
  column = Column { name: "word", kind: :text }
  var values = Dictionary.new(column)
  for n in 0..each(0, 65_536) { _ = values.acquire(:text("unused {n}")) }
  codes = List.filled_by(100, n => values.acquire(word(n)))
  var here = Leaf<()>.new([codes[0]])
  for slot, code in codes { here.insert(slot, [code], ()) }

  direction = each(Direction.all)
  wanted = Condition { column: "word", test: :one_of([word(3), word(6), word(70)]) }
  levels = try plan.levels([column], [wanted], direction)
  zoning = Zoning { column: 0, values, spans: levels[0], direction }
  starts = if direction == :forward { [3, 6, 70] } else { [29, 93, 96] }
  for table in [[], zoning.table()] {
    expect crossed(here, zoning, table) == (starts.map(at => (at, 1)), 3)
  }
}
