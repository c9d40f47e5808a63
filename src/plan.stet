// The operator's plan: which commands to run, and how the channels are divided into bands.
import json { Json }

// Blocks and frames hold these counts in 32 bits.
pub const max_count = 0xffff_ffff

// This holds nanoseconds since 1970, and leaves room in an Int to add lengths to it.
pub const max_stamp = 1 << 62

pub type Stamp = Int where 0 <= it <= max_stamp
pub type Count = Int where 1 <= it <= max_count
pub type Name = Text where is_name(it), "must be one word of printable ASCII"
pub type ShellLine = Text where not it.is_blank() and not it.has(0), "must be a shell command"

pub data Antenna is Json { name: Name, command: ShellLine }
pub data Band is Json { name: Name, channels: Count, command: ShellLine }

// Bands are listed from the lowest channel up, and say only how wide they are. So a plan can't
// leave a channel out, or give one to two bands.
pub data Plan is Json {
  antennas: List<Antenna>,
  bands: List<Band>,
  from: Stamp = 0,       // the first tick to observe
  until: Stamp? = none,  // the tick after the last
}
  where 1 <= antennas.size <= max_count, "needs at least one antenna",
    1 <= bands.size <= max_count, "needs at least one band",
    total_channels(bands) <= max_count, "has more channels than a block can hold",
    are_distinct(antennas.map(antenna => antenna.name)), "has two antennas with the same name",
    are_distinct(bands.map(band => band.name)), "has two bands with the same name",
    until is not some(end) or from < end, "needs `from` to be before `until`"

// The channels from `first` up to, but not including, `end`.
pub data Channels { first: Size, end: Size } where first < end

pub fn Channels.count(self) -> Int { @end - @first }

fn is_name(text: Str) -> Bool {
  not text.is_empty() and text.bytes.all(byte => byte is '!'..='~')
}

fn are_distinct(names: [Text]) -> Bool { Set.of(names).size == names.size }

fn total_channels(bands: [Band]) -> i128 { bands.sum(band => i128(band.channels)) }

// How many channels each reader has to send.
pub fn Plan.channels(self) -> Count { Int(total_channels(@bands)) }

// The channels of each band, in the plan's order.
pub fn Plan.band_channels(self) -> List<Channels> {
  claim never panics
  claim result.size == @bands.size
  claim every i in 0..result.size { result[i].count() == @bands[i].channels }

  // The bands cover all the channels, with no gap and no overlap.
  claim result[0].first == 0 and result[result.size - 1].end == @channels()
  claim every i in 1..result.size { result[i].first == result[i - 1].end }
  claim every i in 0..result.size {
    every j in 0..i { result[j].end <= result[i].first }
  }

  var ranges = List<Channels>(), first = 0
  for band in @bands {
    ranges.push(Channels { first, end: first + band.channels })
    first += band.channels
  }

  ranges
}
