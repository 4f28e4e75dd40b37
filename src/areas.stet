// Why areas are kept. The claims allow for the rounding of floats, anywhere in the bath.
part of flow

spec fn is_in_bath(point: Point) -> Bool { point.x.abs() <= 1e7 and point.y.abs() <= 1e7 }

spec fn is_close(a: F64, b: F64) -> Bool { (a - b).abs() <= 1e-6 }

// A comb moves no ink across its tracks, and moves all of the ink on a track by the same amount.
pub proof fn a_comb_only_slides_its_tracks(comb: Comb, point: Point) {
  require is_in_bath(point)

  claim {
    shear = Shear.of(comb)
    (origin, track) = (shear.rewind(point), shear.track_of(point))
    is_close(track, if comb.direction.x == 0 { point.x } else { point.y })
      and is_close(point.x, origin.x + shear.slide(track) * F64(comb.direction.x))
      and is_close(point.y, origin.y + shear.slide(track) * F64(comb.direction.y))
  }

  shear = Shear.of(comb)
  track = shear.track_of(point)

  // The rounding is small because the slide is.
  prove is_close(track, if comb.direction.x == 0 { point.x } else { point.y }) by {
    cases comb.direction
  }

  prove shear.heading.x.abs() <= 1.0 and shear.heading.y.abs() <= 1.0
  prove track.abs() <= 3e7
  prove 1.0 <= shear.spacing <= 1e7 and shear.tooth.abs() <= 1e7 and 0.0 <= shear.travel <= 6e6
  teeth = (track - shear.tooth) / shear.spacing
  prove teeth.abs() <= 5e7
  prove -0.001 <= teeth - teeth.floor() <= 1.001
  nearness = (2.0 * (teeth - teeth.floor()) - 1.0).abs()
  prove 0.0 <= nearness <= 1.01
  prove 0.0 <= nearness * nearness * nearness <= 1.1
  prove shear.slide(track).abs() <= 1e7
}

// This lemma and the next follow the rounding errors for the drop's proof.
proof fn scaling_a_square(offset: F64, scale: F64, scaled: F64) {
  require offset.abs() <= 3e7, 0.0 <= scale <= 1.0, scaled.abs() <= 4e7
  require (scaled - offset * scale).abs() <= 2e-8

  claim (scaled * scaled - scale * scale * (offset * offset)).abs()
    <= 1e-7 * (1.0 + offset * offset)

  exact = offset * scale
  prove exact.abs() <= offset.abs() * 1.001 + 1e-9
  prove offset.abs() <= 1.0 + offset * offset
  prove ((scaled - exact) * (scaled + exact)).abs() <= 5e-8 * (1.0 + offset * offset)
}

proof fn adding_two_errors(a: F64, b: F64, exact_a: F64, exact_b: F64, sum: F64, size: F64) {
  require 1.0 <= size <= 1e15, 0.0 <= a <= 2e15, 0.0 <= b <= 2e15
  require 0.0 <= exact_a <= 2e15, 0.0 <= exact_b <= 2e15, 0.0 <= sum <= size
  require (a - exact_a).abs() <= 2.1e-7 * size, (b - exact_b).abs() <= 2.1e-7 * size
  require (exact_a + exact_b - sum).abs() <= 1e-12 * size

  claim (a + b - sum).abs() <= 5e-7 * size
}

// The ink on each circle around a drop came from a circle that's smaller by just the drop's area.
pub proof fn a_drop_makes_room_for_itself(spread: Spread, point: Point) {
  require is_in_bath(point), is_in_bath(spread.center), 1.0 <= spread.squared_radius <= 1e14
  require not spread.covers(point)

  claim {
    now = point.squared_distance(spread.center)
    before = spread.rewind(point).squared_distance(spread.center)
    (now - before - spread.squared_radius).abs() <= 1e-6 * now
  }

  now = point.squared_distance(spread.center)
  prove 1.0 <= now <= 1e15
  prove now > spread.squared_radius
  share = spread.squared_radius / now
  prove 0.0 <= share <= 1.0
  prove (share * now - spread.squared_radius).abs() <= 1e-12 * now
  scale = (1.0 - share).sqrt()
  prove 0.0 <= scale <= 1.0
  prove (scale * scale - (1.0 - share)).abs() <= 1e-12
  prove (scale * scale * now - (now - spread.squared_radius)).abs() <= 1e-10 * now
  (dx, dy) = (point.x - spread.center.x, point.y - spread.center.y)
  origin = spread.rewind(point)
  (ox, oy) = (origin.x - spread.center.x, origin.y - spread.center.y)
  prove (ox - dx * scale).abs() <= 2e-8
  prove (oy - dy * scale).abs() <= 2e-8
  scaling_a_square(dx, scale, ox)
  scaling_a_square(dy, scale, oy)
  prove (scale * scale * (dx * dx) + scale * scale * (dy * dy) - scale * scale * now).abs()
    <= 1e-12 * now
  prove 0.0 <= dx * dx <= now and 0.0 <= dy * dy <= now
  prove (ox * ox - scale * scale * (dx * dx)).abs() <= 2.1e-7 * now
  prove (oy * oy - scale * scale * (dy * dy)).abs() <= 2.1e-7 * now
  adding_two_errors(
    ox * ox,
    oy * oy,
    scale * scale * (dx * dx),
    scale * scale * (dy * dy),
    scale * scale * now,
    now,
  )
  prove (ox * ox + oy * oy - scale * scale * now).abs() <= 5e-7 * now
}
