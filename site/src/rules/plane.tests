const level = Segment { from: pith, to: point(4.0, 0.0) }

fn upright(x: F64, top: F64) -> Segment { Segment { from: point(x, top), to: point(x, 3.0) } }

expect level.crossing(upright(1.0, -1.0)) == 0.25
expect level.crossing(upright(5.0, -1.0)) is none
expect level.crossing(upright(1.0, 1.0)) is none
expect level.crossing(level) is none

expect level.distance_to(point(1.0, -2.0)) == 2.0
expect level.distance_to(point(7.0, 4.0)) == 5.0
expect upright(4.0, 3.0).distance_to(pith) == 5.0

expect limited(point(6.0, 8.0), 5.0) == point(3.0, 4.0)
expect limited(point(6.0, 8.0), 11.0) == point(6.0, 8.0)
