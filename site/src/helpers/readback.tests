// Reads a pen's path data back as points, so that tests can measure what's really drawn and saved.
import ../bezier { Bezier }
import ../geometry { Point, point }

// Close points along each part of a path. It knows the commands that the pens write.
pub fn parts_of(data: Str) -> List<List<Point>> {
  var parts = List<List<Point>>()
  for command in data.replace("M", "|M ").replace("C", "|C ").replace("A", "|A ").split('|') {
    numbers = command.replace("Z", "").words().list().filter_map(word => word.to_float())
    if numbers.is_empty() { continue }
    to = point(numbers[numbers.size - 2], numbers[numbers.size - 1])
    if command.starts_with("M") {
      parts.push([to])
      continue
    }

    edit part = parts[parts.size - 1]
    from = part[part.size - 1]
    if command.starts_with("C") {
      (out, into) = (point(numbers[0], numbers[1]), point(numbers[2], numbers[3]))
      part.append(List.filled_by(30, i => Bezier { from, out, into, to }.at(F64(i + 1) / 30.0)))
    } else {
      part.append(arc_between(from, to, numbers[0]))
    }
  }

  parts
}

fn arc_between(from: Point, to: Point, radius: F64) -> List<Point> {
  half = (to - from).length() / 2.0
  depth = if radius > half + 0.02 { (radius * radius - half * half).sqrt() } else { 0.0 }
  center = from.mix(to, 0.5) + point(to.y - from.y, from.x - to.x).normalize_or_zero() * depth
  List.filled_by(12, i => {
    angle = -2.0 * half.atan2(depth) * F64(i + 1) / 12.0
    center + (from - center).rotate(point(angle.cos(), angle.sin()))
  })
}

// Whether a filled path has ink at a spot.
pub fn covers(data: Str, spot: Point) -> Bool {
  var winding = 0
  for part in parts_of(data) {
    for i in 1..part.size {
      (from, to) = (part[i - 1] - spot, part[i] - spot)
      if from.y <= 0.0 < to.y and from.cross(to) > 0.0 { winding += 1 }
      if to.y <= 0.0 < from.y and from.cross(to) < 0.0 { winding -= 1 }
    }
  }

  winding != 0
}
