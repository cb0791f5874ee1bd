part of plan

proof fn repeats_are_dropped(points: [Point], column: Column) {
  spec kept = points.deduped()

  require every point in points { point.fits(column) }
  require every j in 0..points.size {
    every i in 0..j {
      points[i].ordinal(column.order) <= points[j].ordinal(column.order)
    }
  }

  decreases points.size

  claim every point in kept { points.has(point) }
  claim every j in 0..kept.size {
    every i in 0..j {
      kept[i].ordinal(column.order) < kept[j].ordinal(column.order)
    }
  }

  if points.size > 1 {
    repeats_are_dropped(points[..points.size - 1], column)
    ranks.points_have_their_ordinals(column, points[points.size - 2], points[points.size - 1])
  }
}
