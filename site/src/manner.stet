// This says what each setting of the dial does to the writing.

// 0 is robotic, and 100 is hopelessly human.
pub type Humanity = Int where 0 <= it <= 100

// At this setting, the samples are written just as they were given.
pub const best_behavior = 25

// Each of these runs from 0 to 1.
pub data Manner {
  stiffness: F64,  // Letters step along a grid, in cells of one width.
  variety: F64,    // Samples are picked at random.
  drift: F64,      // The slant, the size and the baseline wander.
  crowding: F64,   // Words are squeezed in at the ends of rows.
  fatigue: F64,    // The writing flattens and shakes as the note goes on.
}

pub fn Manner.at(humanity: Humanity) -> Manner {
  Manner {
    stiffness: 1.0 - ramp(humanity, 0, best_behavior),
    variety: ramp(humanity, 8, 45),
    drift: ramp(humanity, best_behavior, 100),
    crowding: ramp(humanity, 40, 100),
    fatigue: ramp(humanity, 50, 100),
  }
}

pub fn Manner.joins_up(self) -> Bool { @stiffness < 0.5 }

fn ramp(humanity: Humanity, from: Int, to: Int) -> F64 {
  (F64(humanity - from) / F64(to - from)).clamp(0.0, 1.0)
}
