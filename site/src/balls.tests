type Offset = Int where -25 <= it <= 25

test "parted balls never overlap, and each stays as far along as it was" (
  right: Offset,
  down: Offset,
) {
  far = Ball { center: Point(100.0, 100.0), spin: 0.0, color: colors.rival }
  near = Ball { center: far.center.moved(F64(right), F64(down)), spin: 0.0, color: colors.you }
  shown = parted(far, near)
  (one, other) = (shown[0].center, shown[1].center)
  expect (one.x - other.x).hypot(one.y - other.y) > 18.0
  for ball in [far, near] {
    expect shown.any(it => it.color == ball.color and it.center.x == ball.center.x)
  }
}
