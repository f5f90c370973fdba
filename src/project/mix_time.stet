// How long the whole mix takes in a test. Only claims use this, to say just when a project is too
// large to settle.
part of project

// In no test does the whole mix take 2^63 ms, which is some 292 million years.
pub spec fn fits(project: Project) -> Bool {
  every at in 0..project.tests.size { project.mix_time(at) <= Int.max_value() }
}

// The milliseconds that the whole mix takes in the test at `at`.
pub spec fn Project.mix_time(self, at: Int) -> Int {
  @contract.products.entry_list().sum(entry => entry.value.quantity * @part_time(entry.key, at))
}

// The milliseconds that one part takes: the longest of its stations' restated and measured times.
pub spec fn Project.part_time(self, product: Str, at: Int) -> Int {
  test = @tests.get(at) else return 0
  terms = @contract.products.get(product) else return 0
  times = terms.guaranteed.entry_list().map(station => {
    restated = station.value.units + approved_time(self, test.date, product, station.key)
    max(restated, @station_time(at, product, station.key))
  })

  longest(times)
}

spec fn longest(times: [Int]) -> Int {
  claim every time in times { time <= result }
  claim result >= 0 and (result == 0 or times.has(result))

  last = times.last() else return 0
  max(longest(times[..times.size - 1]), last)
}
