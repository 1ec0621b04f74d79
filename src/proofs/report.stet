// The steps of secrecy.stet's proof that need the report's private functions.
part of report

pub proof fn reports_agree(one: Exercise, other: Exercise, hour: Int) {
  require secrecy.differ_only_in_secrets(one, other), hour < one.storm.census.hour()
  require report(one, hour) returns _, report(other, hour) returns _

  claim report(one, hour) == report(other, hour)

  floods_agree(one.storm.census.union.paths, other.storm.census.union.paths, hour)
  events = one.storm.log.filter(event => is_reported(event, hour))
  prove every at, event in events { happenings(one, hour)[at] == happenings(other, hour)[at] } by {
    lines_agree(event, one, other)
  }
}

proof fn floods_agree(one: [Footpath], other: [Footpath], hour: Int) {
  require one.size == other.size
  require every at, path in one { flood_lines(path, hour) == flood_lines(other[at], hour) }

  claim one.flat_map(path => flood_lines(path, hour))
    == other.flat_map(path => flood_lines(path, hour))
}

proof fn lines_agree(event: Event, one: Exercise, other: Exercise) {
  require secrecy.differ_only_in_secrets(one, other)
  require line(event, one) returns _, line(event, other) returns _

  claim line(event, one) == line(event, other)
}
