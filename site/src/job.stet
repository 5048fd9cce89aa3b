// A job is one thing to write, whether that's a single note or one card of a stack.
import ./hand { Hand }
import ./manner { Manner }
import ./note { Note }
import ./obstacle { Obstacle, note_for }
import ./script

// Its characters, the seed of its sitting, and the first reason that it isn't written.
pub data Job { typed: List<Text>, seed: Int, obstacle: Obstacle? }

pub fn Job.single(hand: Hand, message: Str, seed: Int) -> Job {
  typed = script.characters(hand, message)
  obstacle = Obstacle.first(hand, typed)
  Job { typed, seed, obstacle }
}

pub fn Job.note(self, hand: Hand, manner: Manner) -> Note? {
  if @obstacle is none { note_for(hand, @typed, manner, @seed) } else { none }
}

// A single job gets just the note that its message would, with all of a note's rules.
pub proof fn single_is_a_note(hand: Hand, message: Str, manner: Manner, seed: Int) {
  claim identical(
    Job.single(hand, message, seed).note(hand, manner),
    note_for(hand, script.characters(hand, message), manner, seed),
  )
}
