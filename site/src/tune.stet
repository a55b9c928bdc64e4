// What the machine sounds like. Each exit has a note, so every pattern plays its own tune.
import ./machine { Exit, lowest_exit }
import ./session { Event }

// A chime rings at its pitch, and a knock drops away from it.
pub type Voice = chime | knock | buzz

pub data Note { voice: Voice, hertz: F64, volume: F64, seconds: F64, delay: F64 = 0.0 }

// The scale is pentatonic, so any exits sound well together.
const scale: List<F64> = [261.6, 293.7, 329.6, 392.0, 440.0, 523.3, 587.3, 659.3]

pub fn notes_for(event: Event) -> List<Note> {
  match event {
    :tipped(marble) => [
      Note { voice: :chime, hertz: pitch(marble.exit), volume: 0.22, seconds: 0.9 },
    ]
    :beat(:empty) => [Note { voice: :knock, hertz: 300.0, volume: 0.08, seconds: 0.07 }]
    :beat(:fed | :caught(_)) => [Note { voice: :knock, hertz: 900.0, volume: 0.2, seconds: 0.08 }]
    :beat(:clash(_)) => [buzz(110.0), buzz(155.6)]
    :slipped => [buzz(130.8)]
    :earned_marble => flourish([784.0, 1046.5])
    :credited(_) => flourish([523.3, 659.3, 784.0, 1046.5, 1318.5])
    :met_request(_) => []  // The pattern's credit has just had its flourish.
  }
}

fn pitch(exit: Exit) -> F64 { scale[exit - lowest_exit] }

fn buzz(hertz: F64) -> Note { Note { voice: :buzz, hertz, volume: 0.09, seconds: 0.45 } }

fn flourish(pitches: [F64]) -> List<Note> {
  List.filled_by(pitches.size, at => {
    Note { voice: :chime, hertz: pitches[at], volume: 0.1, seconds: 0.6, delay: F64(at) * 0.075 }
  })
}

test "a higher exit has a higher note" (lower: Exit, higher: Exit) {
  expect (pitch(lower) < pitch(higher)) == (lower < higher)
}
