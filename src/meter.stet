// Follows one server's rate from report to report, to tell the effect of the groups' moves from
// noise, and both from a change in the traffic. All rates are in requests per second.
import ./reports { Count }

const remembered_reports = 16

// The traffic has changed once this many times the usual noise is unexplained.
const change_distance = 5.0

// The sizes of some recent changes, relative to the rate.
type Scatter { sizes: List<F64> = [] }
  claim @sizes.size <= remembered_reports

fn Scatter.add(edit self, size: F64) {
  if @sizes.size >= remembered_reports { _ = @sizes.remove(0) }
  @sizes.push(size)
}

// The upper quartile, which is about one standard deviation, and takes no notice of a few jumps.
fn Scatter.usual(self) -> F64 {
  var largest = [0.0; remembered_reports / 4 + 1]
  for size in @sizes {
    var rest = size
    for edit kept in largest {
      if rest > kept { swap(edit kept, edit rest) }
    }
  }

  largest[@sizes.size / 4]
}

// Noise is seldom a tenth of its usual size twice running, so it must have stopped.
fn Scatter.current(self) -> F64 { min(@usual(), 10.0 * @sizes.last_items(2).sum()) }

pub type Meter {
  pub readonly last: Count,
  last_surprise: F64 = 0.0,
  noise: Scatter = Scatter {},
  changes: Scatter = Scatter {},
  // How far the rate has gone without an explanation since the traffic last changed.
  drift: F64 = 0.0,
}

// How a report differs from the one that the round before had.
pub data Reading {
  change: F64,
  // The part of the change that the groups' moves weren't expected to make.
  surprise: F64,
  // How much of the change may have had other causes than the moves, and how much usually has.
  noise: F64,
  usual_noise: F64,
  // How much the rate usually changes from all causes.
  usual_change: F64,
  // What one request adds to the rate.
  one_request: F64,
}

// Whether the counts have lately differed by no more than rounding could make them.
pub fn Reading.is_still(self) -> Bool { max(@change.abs(), @usual_change) < 1.5 * @one_request }

// How far off an account of the change may be, if it leaves this much unexplained. At best, it says
// which groups made the change to within a tenth.
pub fn Reading.doubt(self, unexplained: F64) -> F64 {
  max(max(unexplained.abs() - @one_request / 2.0, @change.abs() / 10.0), @usual_noise)
}

pub fn Meter.new(first: Count) -> Meter { Meter { last: first } }

// What the groups' moves should have done to a server's rate: the change that's expected, its
// variance, and the largest that it could be.
pub data Effect { expected: F64 = 0.0, variance: F64 = 0.0, most: F64 = 0.0 }

// Moves each meter on to its server's latest count, and returns a reading for each that's new.
pub fn read_all(edit meters: List<Meter>, counts: [Count], effects: [Effect]) -> List<Reading?> {
  proved require meters.size == counts.size, effects.size == counts.size
  claim result.size == counts.size and meters.size == counts.size

  surprises =
    List.filled_by(counts.size, at => meters[at].surprise(counts[at], effects[at].expected))

  // Moves only pass requests around, so the surprises that they cause cancel out. Noise doesn't.
  size = surprises.sum(surprise => surprise * surprise).sqrt()
  noisy_part = if size > 0.0 { min(surprises.sum().abs() / size, 1.0) } else { 0.0 }
  List.filled_by(counts.size, at => {
    noise = max(noisy_part * surprises[at].abs(), surprises[at].abs() - effects[at].most)
    change = counts[at].rate - meters[at].last.rate
    meters[at].read(counts[at], surprises[at], min(noise, change.abs()))
  })
}

// How much the server's latest change of rate differed from the one that was expected.
fn Meter.surprise(self, count: Count, expected: F64) -> F64 {
  if count.ended_at == @last.ended_at { @last_surprise } else { count.rate - @last.rate - expected }
}

// `noise` is how much of the surprise can't have come from moves. Returns none for an old count.
fn Meter.read(edit self, count: Count, surprise: F64, noise: F64) -> Reading? {
  if count.ended_at == @last.ended_at { return none }

  // Counts are whole numbers, so even exact ones have some noise.
  one_request = 1.0 / count.period.float_seconds()
  usual_noise = max(@noise.current() * @last.rate, one_request / 2.0)
  reading = Reading {
    change: count.rate - @last.rate,
    surprise,
    noise: max(noise, usual_noise),
    usual_noise,
    usual_change: @changes.usual() * @last.rate,
    one_request,
  }

  scale = max(count.rate, @last.rate) + one_request
  @noise.add(noise / scale)
  @changes.add(reading.change.abs() / scale)
  @last = count
  @last_surprise = surprise
  reading
}

// What has happened to a server's traffic, apart from the groups' moves. It's unknown if the server
// has only just become fresh, since it may have changed by any amount before that.
pub type TrafficChange = steady | changed(F64) | unknown

pub fn TrafficChange.known_part(self) -> F64 {
  match self {
    :changed(amount) => amount
    :steady | :unknown => 0.0
  }
}

// Notes how much of any new reading the moves don't explain. The traffic counts as steady until
// those amounts add up to a clear change.
pub fn Meter.follow_traffic(edit self, latest: Reading?, explained: F64) -> TrafficChange {
  if @noise.sizes.is_empty() { return :unknown }
  reading = latest else return :steady
  @drift += reading.change - explained
  is_clear = @drift.abs() > change_distance * reading.usual_noise
  if is_clear { :changed(replace(edit @drift, 0.0)) } else { :steady }
}
