// A clean run, which is shown as a row of lamps. Lighting them all earns a marble.
import ./machine { Intake }

pub fn lamps_needed(marbles: Int) -> Int { 2 * marbles + 4 }

// The lamps that are lit after a beat. An empty beat costs one, so with up to four marbles a player
// gets nowhere by sending them all to the top exit, which is always safe. With more, it's just
// slow.
pub fn lamps_after(lit: Int, intake: Intake) -> Int {
  require lit >= 0
  claim 0 <= result <= lit + 1
  claim (result > lit) == (intake is :caught(marble) and not marble.has_spilled)
  claim if intake is :clash(_) { result == 0 }
  claim if intake is :empty { result == max(lit - 1, 0) }

  // A marble that gets in by itself never costs a lamp, even if it spilled.
  claim if intake is :fed | :caught(_) { result >= lit }

  match intake {
    :caught(marble) => if marble.has_spilled { lit } else { lit + 1 }
    :fed => lit
    :empty => max(lit - 1, 0)
    :clash(_) => 0
  }
}
