// A sale plays out differently if it starts even a tick later, so one run could be a lucky one.
import ../site/src/shade { expect_a_stream_from_marcona, half_a_minute_into }

test "Marcona's sale makes a stream at every line, whichever of six ticks it's shaded on" {
  set_time_limit(60m)
  var world = half_a_minute_into(1)
  for _ in 0..each(0..6) { world.step() }
  _ = expect_a_stream_from_marcona(edit world)
}
