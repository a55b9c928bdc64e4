fn tipped_on_time(exit: Exit) -> Roller {
  Roller { color: 0, entered: 0, exit, tipped_at: (exit - 1) * ticks_per_exit, has_spilled: false }
}

test "a marble leaves from the height of its exit, and is drawn at the intake when it's due" {
  for exit in exits {
    marble = tipped_on_time(exit)
    expect roller_position(marble, marble.tipped_at) == on_chute(exit, 0.0)
    expect roller_position(marble, exit * ticks_per_beat).distance_to(intake) < 0.01
    expect roller_position(marble, (exit - 1) * ticks_per_beat).distance_to(intake) > 90.0
  }
}

test "every ramp runs downhill all the way, and each is longer than the one below it" {
  var shorter = 0.0
  for exit in exits {
    points = course(exit)
    var length = 0.0
    for at in 1..points.size {
      expect points[at].y > points[at - 1].y
      length += points[at].distance_to(points[at - 1])
    }

    expect length > shorter
    shorter = length
  }
}

test "a marble never jumps, however early or late it's tipped" {
  for exit in exits {
    for error in [-ticks_per_exit / 2, 0, ticks_per_exit / 2 - 1] {
      on_time = tipped_on_time(exit)
      marble = Roller { ..on_time, tipped_at: on_time.tipped_at + error }
      var last = rider_position(Rider { color: 0, entered: 0 }, marble.tipped_at)
      for tick in marble.tipped_at..=exit * ticks_per_beat by 4 {
        now = roller_position(marble, tick)
        expect now.distance_to(last) < 12.0
        last = now
      }
    }
  }
}
