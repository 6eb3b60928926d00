// Where everything goes on a canvas of a given size, in CSS pixels.
import ../rules/hose { Spot }
import ../rules/shop { End, Shop }

pub data Point { x: F64, y: F64 }

pub fn Point.distance_to(self, other: Point) -> F64 { (@x - other.x).hypot(@y - other.y) }

pub fn Point.toward(self, goal: Point, share: F64) -> Point {
  Point { x: @x + (goal.x - @x) * share, y: @y + (goal.y - @y) * share }
}

pub data Rect { left: F64, top: F64, width: F64, height: F64 }

pub fn Rect.right(self) -> F64 { @left + @width }
pub fn Rect.bottom(self) -> F64 { @top + @height }
pub fn Rect.middle(self) -> F64 { @left + @width / 2.0 }

// `notch` is a notch's height, `gap` is the space between tanks, and the lowest shelf is at
// `ground`.
pub data Layout {
  width: F64,
  height: F64,
  notch: F64,
  gap: F64,
  ground: F64,
  tanks: List<Rect>,
  hose_count: Int,
}

const room_for_labels = 72.0
const notches_for_hoses = 1.7
const reach = 36.0

pub fn Layout.new(shop: Shop, width: F64, height: F64) -> Layout {
  ground = height - room_for_labels
  highest_rim = shop.tanks.map(tank => tank.shelf + tank.height).max() else 0
  notch = ground / (F64(highest_rim) + notches_for_hoses)

  count = F64(shop.tanks.size)
  columns = F64(shop.tanks.sum(tank => tank.width.cups_per_notch))
  gap = (width / count * 0.24 - 10.0).clamp(6.0, 70.0)
  room = width - gap * (count + 1.0)

  // Widths are true to scale where there's room. On a phone each tank is padded, so that a narrow
  // one still has space for its fish and hoses.
  padding = (52.0 - room / columns).clamp(0.0, 30.0)
  column = min((room - padding * count) / columns, max(notch * 1.6, 56.0))

  var left = (width - column * columns - padding * count - gap * (count - 1.0)) / 2.0
  var tanks = List<Rect>()
  for tank in shop.tanks {
    across = padding + column * F64(tank.width.cups_per_notch)
    top = ground - F64(tank.shelf + tank.height) * notch
    tanks.push(Rect { left, top, width: across, height: F64(tank.height) * notch })
    left += across + gap
  }

  Layout { width, height, notch, gap, ground, tanks, hose_count: shop.hoses.size }
}

// The y of a point that's this many notches above a tank's floor.
pub fn Layout.y_at(self, tank: Int, notches: F64) -> F64 {
  @tanks[tank].bottom() - notches * @notch
}

// Where a hose's mouth is drawn. Each hose has its own lane in every tank.
pub fn Layout.mouth(self, hose: Int, spot: Spot) -> Point {
  rect = @tanks[spot.tank]
  lane = (F64(hose) + 0.75) / (F64(@hose_count) + 0.5)
  Point { x: rect.left + rect.width * lane, y: @y_at(spot.tank, F64(spot.notch)) }
}

// The nearest notch of the tank that a point is in or just outside.
pub fn Layout.spot_at(self, shop: Shop, point: Point) -> Spot? {
  for tank, rect in @tanks {
    if (point.x - rect.middle()).abs() > (rect.width + @gap) / 2.0 { continue }
    if point.y < rect.top - @notch or point.y > rect.bottom() + @notch { continue }
    notches = ((rect.bottom() - point.y) / @notch).round()
    return Spot { tank, notch: notches.to_int_clamped(0, shop.tanks[tank].height - 1) }
  }

  none
}

// The hose end that's nearest to a point, if any is within a finger's reach.
pub fn Layout.end_at(self, shop: Shop, point: Point) -> End? {
  nearest = try shop.ends().min_by(end => @distance(shop, end, point).to_int_clamped(0, 9999))
  if @distance(shop, nearest, point) <= reach { nearest } else { none }
}

fn Layout.distance(self, shop: Shop, end: End, point: Point) -> F64 {
  @mouth(end.hose, shop.spot(end)).distance_to(point)
}
