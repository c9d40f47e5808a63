import ./plan { Channels }
import ./reference { Item, Reference }

const antennas = 3
const channels = 3
const bands = [Channels { first: 0, end: 1 }, Channels { first: 1, end: 3 }]
const all_time = Span { first: 0, end: Int.max_value() }

type Antenna = Int where 0 <= it < antennas
type Small = Int where 0 <= it <= 12
type FrameTicks = Int where 1 <= it <= 5
data Block { antenna: Antenna, first: Small, ticks: Small, is_much_later: Bool = false }

// A sample's antenna, tick and channel.
type Key = (Int, Int, Int)

fn Block.first_tick(self) -> Int {
  @first + if @is_much_later { 1 << 40 } else { 0 }
}

// Every sample is different, even from one that repeats its tick.
fn sample(serial: Int, row: Int, channel: Int) -> u64 { u64((serial << 16) + (row << 8) + channel) }

fn Block.bytes(self, serial: Int = 0) -> List<u8> {
  var out = List<u8>()
  blocks.put_header(edit out, channels, u64(@first_tick()), u32(@ticks))
  for row in 0..@ticks {
    for channel in 0..channels { out.put_le64(sample(serial, row, channel)) }
  }

  out
}

// What the bands should get: each sample that moves its antenna's time forward.
fn model(sent: [Block]) -> Map<Key, u64> {
  var samples = Map<Key, u64>(), next = [0; antennas]
  for serial, block in sent {
    for row in 0..block.ticks {
      tick = block.first_tick() + row
      if tick < next[block.antenna] { continue }
      for channel in 0..channels {
        samples[(block.antenna, tick, channel)] = sample(serial, row, channel)
      }
    }

    next[block.antenna] = max(next[block.antenna], block.first_tick() + block.ticks)
  }

  samples
}

// What the bands did get, read from their bytes as README.md describes them.
type Received { origin: Int, samples: Map<Key, u64> = Map(), until: Int? = none }

fn Received.add(edit self, frame: Frame) {
  var all_flags = List<List<u8>>(), out = List<u8>(), end = 0
  for band in bands {
    frame.encode(band, edit out)
    (ticks, first) = (Int(out.load_le32(4)), Int(out.load_le64(8)))
    expect (first - @origin) % ticks == 0 and first - Int(out.load_le64(16)) == (@until else first)
    flags = out[36..36 + antennas * ticks]
    var at = 36 + flags.size
    for slot, flag in flags {
      for channel in band.first..band.end {
        key = (slot / ticks, first + slot % ticks, channel)
        expect not @samples.has(key)
        if flag == 1 {
          @samples[key] = out.load_le64(at)
        } else {
          expect flag == 0 and out.load_le64(at) == u64.max_value()
        }

        at += 8
      }
    }

    expect at == out.size and flags.has(1)
    all_flags.push(copy flags)
    end = first + ticks
  }

  expect all_flags[0] == all_flags[1]
  @until = end
}

fn aligner_with(frame_ticks: FrameTicks, window: Span = all_time, spare: Size = 0) -> Aligner {
  read_ahead = Int(blocks.min_capacity(channels, frame_ticks)) + spare
  shape = Shape { antennas, channels, band_widths: bands.map(band => band.count()) }
  Aligner.new(shape, Budget { frame_ticks, read_ahead }, window, patience: 5s)
}

// The bytes of each stream that its reader hasn't passed on yet.
fn streams_of(sent: [Block]) -> List<List<u8>> {
  var streams = List.filled(antennas, List<u8>())
  for serial, block in sent { streams[block.antenna].extend(block.bytes(serial)) }
  streams
}

fn Aligner.deliver(edit self, antenna: Antenna, edit stream: List<u8>, limit: Size) {
  size = min(min(limit, stream.size), @feeds[antenna].room())
  if size > 0 { @add(antenna, stream[..size]) }
  stream.remove_range(0, size)
  if stream.is_empty() { @end_input(antenna) }
}

type Step = arrive(Antenna, u8) | send | wait(Small)

// Takes these steps, and then lets every stream run to its end.
fn exchange(
  sent: [Block],
  steps: [Step],
  frame_ticks: FrameTicks,
  window: Span = all_time,
) -> (Aligner, Received) {
  var aligner = aligner_with(frame_ticks, window)
  var received = Received { origin: window.first }
  var streams = streams_of(sent)
  for step in steps {
    match step {
      :arrive(antenna, size) => aligner.deliver(antenna, edit streams[antenna], size)
      :wait(seconds) => _ = aligner.note_wait(1s * seconds)
      :send => _ = aligner.send_frame(frame => received.add(frame))
    }
  }

  while not aligner.is_finished() {
    for antenna in 0..antennas { aligner.deliver(antenna, edit streams[antenna], 1000) }
    _ = aligner.send_frame(frame => received.add(frame))
  }

  (aligner, received)
}

fn expect_true_coverage(aligner: Aligner, samples: Map<Key, u64>) {
  ticks = samples.map((key, _) => key.1)
  expect aligner.ledger.observed.map(span => span.first) == ticks.min()
  expect aligner.ledger.observed.map(span => span.end - 1) == ticks.max()
  for a in 0..antennas {
    for b in 0..antennas {
      shared = samples.count((key, _) => key.0 == a and key.2 == 0 and samples.has((b, key.1, 0)))
      expect aligner.ledger.coverage.ticks(a, b) == shared
    }
  }
}

test "every sample reaches one band intact, in whatever order the streams arrive" (
  sent: List<Block>,
  steps: List<Step>,
  frame_ticks: FrameTicks,
) {
  (aligner, received) = exchange(sent, steps.filter(step => step is not :wait(_)), frame_ticks)
  expect received.samples == model(sent)
  expect_true_coverage(aligner, received.samples)
}

test "a frame waits for a reader that hasn't started" {
  var aligner = aligner_with(4)
  for antenna in 0..antennas {
    expect not aligner.send_frame(_ => {})
    aligner.add(antenna, Block { antenna, first: 8 - antenna, ticks: 4 }.bytes())
  }

  expect aligner.send_frame(frame => expect frame.first_tick == 4)
}

test "a frame at the last possible tick is sent" {
  var aligner = aligner_with(5), stream = List<u8>()
  blocks.put_header(edit stream, channels, plan.max_stamp, 1)
  aligner.add(0, stream + List.filled(channels * sample_bytes, u8(0)))
  for antenna in 0..antennas { aligner.end_input(antenna) }
  expect aligner.send_frame(frame => expect frame.first_tick == (1 << 62) / 5 * 5)
  expect aligner.is_finished()
}

test "when readers go silent, each row is delivered intact or counted as refused" (
  sent: List<Block>,
  steps: List<Step>,
  frame_ticks: FrameTicks,
) {
  // Every arrival is followed by a chance to give up on the others.
  impatient = steps.flat_map(step => [step, :wait(3), :send])
  (aligner, received) = exchange(sent, impatient, frame_ticks)
  expected = model(sent)
  expect received.samples.all((key, value) => expected.get(key) == value)
  for antenna, feed in aligner.feeds {
    feeds.Tally { accepted, late, repeated, early } = feed.tally
    expect received.samples.count((key, _) => key.0 == antenna) == accepted * channels
    expect expected.count((key, _) => key.0 == antenna) == (accepted + late) * channels
    expect sent.filter(block => block.antenna == antenna).sum(block => block.ticks)
      == accepted + late + repeated + early
  }

  expect_true_coverage(aligner, received.samples)
}

fn Aligner.hear(edit self, from: [Antenna], first: Small, ticks: Small) {
  for antenna in from { @add(antenna, Block { antenna, first, ticks }.bytes()) }
}

fn Aligner.sends(edit self) -> Bool {
  @send_frame(_ => {})
}

test "a silent reader is waited for once, and again as soon as it's back" {
  var aligner = aligner_with(4)
  aligner.hear([0, 1], 0, 8)
  expect aligner.note_wait(4s) == [] and aligner.patience_left() == 1s and not aligner.sends()
  expect aligner.note_wait(1s) == [2] and aligner.sends() and aligner.sends()

  aligner.hear([2], 6, 1)
  aligner.hear([0, 1], 8, 4)
  expect not aligner.sends()
  aligner.hear([2], 7, 5)
  expect aligner.sends() and aligner.feeds[2].tally == feeds.Tally { accepted: 4, late: 2 }
}

test "a pause of all the readers uses up no patience" {
  var aligner = aligner_with(4)
  aligner.hear([0, 1, 2], 0, 2)
  expect aligner.patience_left() == forever and aligner.note_wait(1h) == []
  aligner.hear([0], 2, 2)
  expect aligner.patience_left() == 5s and not aligner.sends()
}

test "a reader that only repeats itself counts as silent" {
  var aligner = aligner_with(4)
  aligner.hear([0, 1], 0, 4)
  for _ in 0..5 {
    aligner.hear([2], 0, 1)
    _ = aligner.note_wait(1s)
  }

  expect aligner.sends()
}

test "a silent reader doesn't hold back the last rows of those that ended" {
  var aligner = aligner_with(4)
  aligner.hear([0, 1], 0, 2)
  for antenna in [0, 1] { aligner.end_input(antenna) }
  expect aligner.note_wait(5s) == [2] and aligner.sends()
  expect not aligner.sends() and not aligner.is_finished()
}

test "a window keeps just the samples inside it" (
  sent: List<Block>,
  frame_ticks: FrameTicks,
  first: Small,
  length: Small,
) {
  window = Span { first, end: first + length + 1 }
  (aligner, received) = exchange(sent, [], frame_ticks, window)
  expect received.samples == model(sent).filter((key, _) => window.first <= key.1 < window.end)
  expect_true_coverage(aligner, received.samples)
}

test "a reader whose clock is before the window can't hold the others up" {
  var aligner = aligner_with(4, Span { first: 8, end: 99 })
  aligner.hear([0, 1], 8, 4)
  for tick in 0..5 {
    aligner.hear([2], tick, 1)
    _ = aligner.note_wait(1s)
  }

  expect aligner.sends() and aligner.feeds[2].tally == feeds.Tally { early: 5 }
}

// What can happen while the readers stay open. One that hangs in a block stops in its first row.
type Move = say(Block) | hang_in(Block) | exit(Antenna) | pause | give_up

// An aligner, with what its readers and its bands have seen of it.
type Scene {
  aligner: Aligner,
  window: Span,
  received: Received,
  said: List<Block> = [],
  is_hung: [Bool; antennas] = [false; antennas],
  has_exited: [Bool; antennas] = [false; antennas],
}

// A scene has no pipes, so each reader's read-ahead has to hold all that the moves could say.
fn Scene.new(moves: [Move], frame_ticks: FrameTicks, first: Small, length: Small?) -> Scene {
  window = Span { first, end: length.map(ticks => first + ticks + 1) else all_time.end }
  longest = Block { antenna: 0, first: 0, ticks: 12 }
  aligner = aligner_with(frame_ticks, window, spare: moves.size * longest.bytes().size)
  Scene { aligner, window, received: Received { origin: first } }
}

fn Scene.play(edit self, move: Move) {
  match move {
    :say(block) => @say(block, block.bytes(@said.size))
    :hang_in(block) => {
      start = block.bytes().first_items(blocks.header_bytes + sample_bytes).map(byte => byte)
      @say(Block { ..block, ticks: 0 }, start)
      @is_hung[block.antenna] = true
    }
    :exit(antenna) => {
      @aligner.end_input(antenna)
      @has_exited[antenna] = true
    }
    :pause => _ = @aligner.note_wait(3s)
    :give_up => _ = @aligner.note_wait(1h)
  }

  while @aligner.send_frame(frame => @received.add(frame)) {}
}

fn Scene.say(edit self, block: Block, bytes: [u8]) {
  if @is_hung[block.antenna] or @aligner.feeds[block.antenna].state is not :open { return }
  @aligner.add(block.antenna, bytes)
  @said.push(block)
}

// The antenna and tick of each new row within the window that the bands haven't had.
fn Scene.undelivered(self) -> List<(Int, Int)> {
  model(@said).filter_map((key, _) => {
    is_wanted = key.2 == 0 and @window.first <= key.1 < @window.end
    if is_wanted and not @received.samples.has(key) { (key.0, key.1) } else { none }
  })
}

// Whether a reader has got to the end of the window, and the bands have had a row of it.
fn Scene.is_observed_to_the_end(self) -> Bool {
  @said.any(block => {
    block.first_tick() + block.ticks >= @window.end
      and @received.samples.any((key, _) => key.0 == block.antenna)
  })
}

test "only an antenna with rows can get another's rows refused, or its reader stopped" (
  moves: List<Move>,
  frame_ticks: FrameTicks,
  first: Small,
  length: Small?,
) {
  var scene = Scene.new(moves, frame_ticks, first, length)
  for move in moves {
    scene.play(move)
    for antenna, feed in scene.aligner.feeds {
      is_stopped = feed.state is not :open | :finished and not scene.has_exited[antenna]
      expect not is_stopped or scene.is_observed_to_the_end()
    }
  }

  // A row may be lost only to another antenna's row of that frame or a later one, or to the end.
  for antenna in 0..antennas { scene.play(:exit(antenna)) }
  for (antenna, tick) in scene.undelivered() {
    frame_start = tick - (tick - first) % frame_ticks
    expect scene.is_observed_to_the_end()
      or scene.received.samples.any((key, _) => key.0 != antenna and key.1 >= frame_start)
  }
}

test "patience runs only while a row is waiting, or an antenna with rows has got to the end" (
  moves: List<Move>,
  frame_ticks: FrameTicks,
  first: Small,
  length: Small?,
) {
  var scene = Scene.new(moves, frame_ticks, first, length)
  for move in moves {
    scene.play(move)
    late = scene.aligner.feeds.sum(feed => feed.tally.late)
    if scene.undelivered().size <= late and not scene.is_observed_to_the_end() {
      expect scene.aligner.patience_left() == forever and scene.aligner.note_wait(1h) == []
    }
  }
}

test "silent readers never keep back a row whose reader is past its frame, or the end" (
  moves: List<Move>,
  frame_ticks: FrameTicks,
  first: Small,
  length: Small?,
) {
  var scene = Scene.new(moves, frame_ticks, first, length)
  for move in moves { scene.play(move) }

  // Each reader may have to be given up on in a different frame.
  for _ in 0..antennas { scene.play(:give_up) }
  expect scene.aligner.is_finished() or not scene.is_observed_to_the_end()
  undelivered = scene.undelivered()
  for antenna, feed in scene.aligner.feeds {
    ends = scene.said.filter(b => b.antenna == antenna).map(b => b.first_tick() + b.ticks)
    reached = ends.max() else 0
    is_done = scene.has_exited[antenna] or reached >= scene.window.end
    frame_start = reached - (reached - first).floor_mod(frame_ticks)
    overdue = undelivered.count(row => row.0 == antenna and (is_done or row.1 < frame_start))
    expect overdue <= feed.tally.late
  }
}

test "a long run of repeats can wait behind a silent reader" {
  moves = List.filled(232, Move.say(Block { antenna: 2, first: 0, ticks: 11 }))
  var scene = Scene.new(moves, frame_ticks: 1, first: 0, length: none)
  for move in moves { scene.play(move) }
  scene.play(:give_up)
  expect scene.undelivered() == []
  expect scene.aligner.feeds[2].tally == feeds.Tally { accepted: 11, repeated: 231 * 11 }
}

// A block's header and rows, each with the number of bytes that it takes.
fn Block.items(self, serial: Int) -> List<(Int, Item)> {
  var items: List<(Int, Item)> = [(blocks.header_bytes, :stamp(@first_tick()))]
  for row in 0..@ticks {
    samples = List.filled_by(channels, channel => sample(serial, row, channel))
    items.push((channels * sample_bytes, :row(@first_tick() + row, samples)))
  }

  items
}

// What a reader has written that hasn't arrived yet. Some bytes of the first item may have.
data Pipe { bytes: List<u8> = [], items: List<(Int, Item)> = [] }

// The aligner and the reference, which are given the same input.
type Pair { aligner: Aligner, reference: Reference, received: Received, pipes: List<Pipe> }

fn Pair.new(frame_ticks: FrameTicks, window: Span) -> Pair {
  Pair {
    aligner: aligner_with(frame_ticks, window),
    reference: Reference.new(antennas, window, frame_ticks, patience: 5s),
    received: Received { origin: window.first },
    pipes: List.filled(antennas, Pipe {}),
  }
}

// Passes on as much as the aligner has room for, apart from the last `held_back` bytes.
fn Pair.read(edit self, antenna: Antenna, held_back: Size = 0) {
  edit pipe = @pipes[antenna]
  loop {
    size = min(pipe.bytes.size - held_back, @aligner.feeds[antenna].room())
    if size <= 0 { break }
    @aligner.add(antenna, pipe.bytes[..size])
    pipe.bytes.remove_range(0, size)
  }

  while not pipe.items.is_empty() and pipe.items[1..].sum(item => item.0) >= pipe.bytes.size {
    @reference.hear(antenna, pipe.items.remove(0).1)
  }
}

fn Pair.close(edit self, antenna: Antenna) {
  @aligner.end_input(antenna)
  @reference.close(antenna)
}

// The reader crashes, and what hasn't arrived is never written.
fn Pair.restart(edit self, antenna: Antenna) {
  is_wanted = @reference.restart(antenna)
  expect @aligner.can_restart(antenna) == is_wanted
  if not is_wanted { return }
  @aligner.restart(antenna)
  @pipes[antenna] = Pipe {}
}

fn Pair.send(edit self) {
  expect @aligner.send_frame(frame => @received.add(frame)) == @reference.send()
  expect @received.samples == @reference.samples
}

fn Pair.compare(self) {
  expect @aligner.ledger.frames_sent == @reference.frames_sent
  expect @aligner.patience_left() == @reference.patience_left()
  expect @aligner.is_finished() == @reference.is_finished()
  for antenna, feed in @aligner.feeds {
    reader = @reference.readers[antenna]
    expect feed.tally == reader.tally and feed.silence == reader.silence
    expect feed.is_over() == @reference.has_ended(reader)
  }
}

// A reader writes a block, time passes, and the bands have room for some frames.
data Turn {
  block: Block,
  held_back: Small?,
  exits: Rarely,
  restarts: Antenna?,
  seconds: Small,
  sends: Few,
}

type Few = Int where 0 <= it <= 3
type Rarely = (Bool, Bool, Bool)  // It happens if all three are true.

fn Pair.play(edit self, serial: Int, turn: Turn) {
  antenna = turn.block.antenna
  @pipes[antenna].bytes.extend(turn.block.bytes(serial))
  @pipes[antenna].items.append(turn.block.items(serial))
  @read(antenna, turn.held_back else 0)
  if turn.exits == (true, true, true) { @close(antenna) }
  @compare()

  expect @aligner.note_wait(1s * turn.seconds) == @reference.wait(1s * turn.seconds)
  for _ in 0..turn.sends { @send() }
  @compare()

  if turn.restarts is some(crashed) { @restart(crashed) }
  @compare()
}

// Lets every stream run to its end.
fn Pair.finish(edit self) {
  for _ in 0..10_000 {
    if @aligner.is_finished() { break }
    for antenna in 0..antennas {
      @read(antenna)
      if @pipes[antenna].bytes.is_empty() { @close(antenna) }
    }

    @send()
    @compare()
  }

  expect @aligner.is_finished()
}

test "with silences and a window, every sample, count and wait is the reference's" (
  turns: List<Turn>,
  frame_ticks: FrameTicks,
  first: Small,
  length: Small?,
  is_interrupted: Bool,
) {
  window = Span { first, end: length.map(ticks => first + ticks + 1) else all_time.end }
  var pair = Pair.new(frame_ticks, window)
  has_restarts = each(false, true)
  for serial, turn in turns {
    pair.play(serial, if has_restarts { turn } else { Turn { ..turn, restarts: none } })
  }

  if is_interrupted {
    pair.aligner.cut_off()
    pair.reference.close_all()
    pair.restart(0)
  }

  pair.finish()
  pair.compare()
  samples = pair.received.samples
  expect_true_coverage(pair.aligner, samples)
  for antenna, feed in pair.aligner.feeds {
    expect samples.count((key, _) => key.0 == antenna) == feed.tally.accepted * channels
  }
}
