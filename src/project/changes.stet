// Which of the customer's changes count on a day, and the time that they add at a station.
part of project

// Whether a change adds its time in a test, or else the first of these reasons why it doesn't.
pub type Counted = pending | rejected | begins(effective: Date) | ended(until: Date) | yes

pub data ListedChange { name: Text, counted: Counted }

// The change hasn't ended before that date.
spec fn Change.lasts_to(self, date: Date) -> Bool {
  if @until is some(last_day) { date <= last_day }
}

// What's said of the change is true on that date, and no earlier reason fits.
spec fn Change.is_marked(self, date: Date, counted: Counted) -> Bool {
  match counted {
    :pending => @status == :pending
    :rejected => @status == :rejected
    :begins(day) => @status == :approved and day == @effective and date < day
    :ended(day) => @status == :approved and @until == day and @effective <= date and day < date
    :yes => @status == :approved and @effective <= date and @lasts_to(date)
  }
}

fn Change.counted_on(self, date: Date) -> Counted {
  match @status {
    :pending => :pending
    :rejected => :rejected
    :approved if date < @effective => :begins(@effective)
    :approved if @until is some(last_day) and last_day < date => :ended(last_day)
    :approved => :yes
  }
}

fn Change.counts_on(self, date: Date) -> Bool { @counted_on(date) is :yes }

// `listed` is exactly the project's changes, in order, each as it stands on that date.
pub spec fn Project.has_changes(self, date: Date, listed: [ListedChange]) -> Bool {
  changes = @changes.entry_list()
  listed.size == changes.size and every index, change in listed {
    change.name == changes[index].key and changes[index].value.is_marked(date, change.counted)
  }
}

internal fn Project.changes_on(self, date: Date) -> List<ListedChange> {
  claim @has_changes(date, result)

  @changes.map((name, change) => ListedChange { name, counted: change.counted_on(date) })
}

// The milliseconds that the approved changes in effect on that date add at a station.
pub spec fn approved_time(project: Project, date: Date, product: Str, station: Str) -> Int {
  project.changes.values().sum(change => {
    if change.status == :approved
        and change.effective <= date
        and change.lasts_to(date)
        and change.added.get(product) is some(stations)
        and stations.get(station) is some(added) {
      added.units
    } else {
      0
    }
  })
}

// A change adds nothing at a station that it doesn't name. This is inlined for speed, since it
// runs for every change at every station.
inline fn Change.time_at(self, product: Str, station: Str) -> Delay {
  stations = @added.get(product) else return 0
  stations.get(station) else 0
}

fn Project.added_time(self, date: Date, product: Str, station: Str) -> Delay {
  claim fails == (approved_time(self, date, product, station) > Int.max_value())
  claim if succeeds { result.units == approved_time(self, date, product, station) }

  var total: Delay = 0
  for _, change in @changes {
    if change.counts_on(date) {
      total = total.checked_add(change.time_at(product, station)) else fail TooLarge {}
    }
  }

  total
}

// The milliseconds by which a station's approved time is longer on the second day. Only the changes
// that began or ended in between are looked up, since lookups are the slow part.
fn Project.time_gained(self, first: Date, second: Date, product: Str, station: Str) -> i128 {
  claim result
    == approved_time(self, second, product, station) - approved_time(self, first, product, station)

  var gained: i128 = 0
  for _, change in @changes {
    if change.counts_on(first) == change.counts_on(second) { continue }
    added = i128(change.time_at(product, station).units)
    gained += if change.counts_on(second) { added } else { -added }
  }

  gained
}
