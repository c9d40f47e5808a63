import ./feeds { Feed, Span }
import ./lanes { Lane }

type Small = Int where 0 <= it <= 12
type Flaw = bad_magic | wrong_channels | tick_too_large
data Block { first: Small, ticks: Small }

fn Block.bytes(self, flaw: Flaw? = none) -> List<u8> {
  var out = List<u8>()
  first = if flaw == :tick_too_large { 1 << 63 } else { u64(@first) }
  blocks.put_header(edit out, if flaw == :wrong_channels { 3 } else { 2 }, first, u32(@ticks))
  if flaw == :bad_magic { out[3] = '?' }
  out + List.filled(@ticks * 16, u8(0))
}

test "however a stream is cut up, it's over just when a feed that keeps up with it is" (
  good: List<Block>,
  flaw: Flaw?,
  length: Small,
  piece: u8,
) {
  stream = good.flat_map(block => block.bytes()) + Block { first: 12, ticks: 3 }.bytes(flaw)
  window = Span { first: 0, end: 25 - 2 * length }
  var skimmer = Skimmer.new(2, window.end), feed = Feed.new(2, 1000, window)
  var lane = Lane.new(16, window.end)
  for bytes in stream.chunks(each(1, Int(piece) + 1)) {
    skimmer.add(bytes)
    if not feed.is_over() { feed.add(bytes) }
    feed.fill(window, edit lane)
    expect skimmer.is_over() == feed.is_over()
  }
}
