// Fertilizer at the bedrock, in young orchards and in older ones.
import ../site/src/fertilizing { untouched_at_the_bedrock }

test "in the first two orchards, tips dig at the bedrock under every trunk within three minutes" {
  set_time_limit(60m)
  expect untouched_at_the_bedrock(each(1, 2), 30) == []
}

test "they do so in other orchards too, whatever their age" {
  set_time_limit(120m)
  (season, seconds_old) = each((3, 0), (4, 240), (5, 480))
  expect untouched_at_the_bedrock(season, seconds_old) == []
}
