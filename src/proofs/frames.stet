// Where each flag and each row's samples are in a band's frame.
part of frames

spec fn are_full(lanes: [Lane], ticks: Int, band: Channels) -> Bool {
  every lane in lanes {
    lane.present.size == ticks and band.end * 8 <= lane.row_bytes
  }
}

spec fn width_of(band: Channels) -> Int { (band.end - band.first) * 8 }

proof fn size_of_lane_samples(lane: Lane, band: Channels, ticks: Int) {
  require 0 <= ticks <= lane.present.size, band.end * 8 <= lane.row_bytes
  claim lane_samples(lane, band, ticks).size == ticks * width_of(band)

  if ticks > 0 { size_of_lane_samples(lane, band, ticks - 1) }
}

proof fn sizes_of_parts(lanes: [Lane], ticks: Int, band: Channels) {
  require are_full(lanes, ticks, band)
  claim all_flags(lanes).size == lanes.size * ticks
  claim all_samples(lanes, band).size == lanes.size * ticks * width_of(band)

  if lanes.last() is some(last) {
    sizes_of_parts(lanes[..lanes.size - 1], ticks, band)
    size_of_lane_samples(last, band, ticks)
  }
}

spec fn band_part(lane: Lane, band: Channels, slot: Int) -> [u8] {
  lane.samples_in(slot).slice(band.first * 8, band.end * 8) else []
}

proof fn place_in_lane(lane: Lane, band: Channels, ticks: Int, slot: Int) {
  require 0 <= slot < ticks <= lane.present.size, band.end * 8 <= lane.row_bytes
  decreases ticks

  spec at = slot * width_of(band)
  claim lane_samples(lane, band, ticks).slice(at, at + width_of(band))
    == band_part(lane, band, slot)

  size_of_lane_samples(lane, band, ticks - 1)
  if slot < ticks - 1 { place_in_lane(lane, band, ticks - 1, slot) }
}

proof fn place_in_frame(lanes: [Lane], ticks: Int, band: Channels, antenna: Int, slot: Int) {
  require are_full(lanes, ticks, band), 0 <= antenna < lanes.size, 0 <= slot < ticks
  decreases lanes.size

  spec at = (antenna * ticks + slot) * width_of(band)
  claim all_flags(lanes).get(antenna * ticks + slot) == u8(lanes[antenna].present[slot])
  claim all_samples(lanes, band).slice(at, at + width_of(band))
    == band_part(lanes[antenna], band, slot)

  earlier = lanes[..lanes.size - 1]
  sizes_of_parts(earlier, ticks, band)
  if antenna < earlier.size {
    place_in_frame(earlier, ticks, band, antenna, slot)
  } else {
    place_in_lane(lanes[antenna], band, ticks, slot)
  }
}
