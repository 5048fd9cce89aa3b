// A tracing is a stroke whose pen is still on the paper.
import ./hand { BoxIndex, Spot, Stroke, box_bottom, box_top, box_width }

// Smaller moves than this are mostly jitter, and would use up storage.
const smallest_move = 9

pub type Tool = finger | stylus | mouse

pub data Tracing { pointer: Int, tool: Tool, box: BoxIndex, spots: Stroke }

// Which pointer is writing. A lesson's boxes share one of these, since a palm often rests on the
// box beside the stylus.
pub type Pointers { pub readonly tracing: Tracing? = none, pub readonly has_stylus: Bool = false }
  // For someone who writes with a stylus, any touch is a resting hand.
  claim if @has_stylus { @tracing?.tool != :finger }

pub fn Pointers.new() -> Pointers { Pointers {} }

// A second finger is ignored, but a stylus takes over from a resting palm.
pub fn Pointers.admits(self, tool: Tool) -> Bool {
  tool != :finger or (@tracing is none and not @has_stylus)
}

pub fn Pointers.press(edit self, pointer: Int, tool: Tool, box: BoxIndex, spot: Spot) {
  claim @has_stylus == (old @has_stylus or tool == :stylus)

  // After a stylus, a finger changes nothing.
  claim if tool == :finger and @has_stylus { identical(self, old self) }

  // A stylus or a mouse always writes, and so does a first finger when there's no stylus.
  claim if tool != :finger or (old @tracing is none and not @has_stylus) {
    @tracing == Tracing { pointer, tool, box, spots: [spot] }
  }

  if not @admits(tool) { return }
  @begin_stroke(pointer, tool, box, spot)
  @remember(tool)
}

pub fn Pointers.begin_stroke(edit self, pointer: Int, tool: Tool, box: BoxIndex, spot: Spot) {
  proved require @admits(tool)

  @tracing = Tracing { pointer, tool, box, spots: [spot] }
}

// A stylus shuts out fingers from now on.
pub fn Pointers.remember(edit self, tool: Tool) {
  proved require tool != :stylus or @tracing?.tool != :finger

  if tool == :stylus { @has_stylus = true }
}

pub fn Pointers.drag(edit self, pointer: Int, spot: Spot) {
  claim @has_stylus == old @has_stylus

  if edit @tracing is some(held) and held.pointer == pointer { held.move_to(spot) }
}

// Gives the finished stroke, if this is the pointer that was writing.
pub fn Pointers.lift(edit self, pointer: Int, spot: Spot) -> Stroke? {
  claim @has_stylus == old @has_stylus
  claim (result is not none) == ((old @tracing)?.pointer == pointer)

  if @tracing?.pointer != pointer { return none }
  (try @tracing.take()).lift_at(spot)
}

pub fn Pointers.drop_stroke(edit self) {
  claim @has_stylus == old @has_stylus

  @tracing = none
}

fn Tracing.move_to(edit self, spot: Spot) {
  if @is_away_from(spot, smallest_move) { @spots.push(spot) }
}

// The stroke ends where the pen lifted, since that's where a join will start from.
fn Tracing.lift_at(self, spot: Spot) -> Stroke {
  if @is_away_from(spot, 3) { @spots + [spot] } else { @spots }
}

fn Tracing.is_away_from(self, spot: Spot, distance: Int) -> Bool {
  distance_squared(@spots[@spots.size - 1], spot) >= distance * distance
}

pub fn distance_squared(a: Spot, b: Spot) -> Int { (a.x - b.x).pow(2) + (a.y - b.y).pow(2) }

// The spot under a pointer, in a box that's shown `width` pixels wide. It stops at the box's edges.
pub fn spot_at(x: F64, y: F64, width: F64) -> Spot {
  scale = F64(box_width) / width
  Spot {
    x: (x * scale).round().to_int_clamped(0, box_width),
    y: (y * scale + F64(box_top)).round().to_int_clamped(box_top, box_bottom),
  }
}
