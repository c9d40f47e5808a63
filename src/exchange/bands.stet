// The bands' side of the exchange: their frames, their spools and their saved files.
part of exchange

// How long the bands are worked for before the readers are read again, and how much longer for each
// command, since each makes that dearer. A pipe lasts a reader of 20 MB/s for about 3 ms.
const sending_time = 250us
const sending_time_per_command = 4us

// Works for each band in turn, until there's nothing to do or it's time to read again. Returns
// whether there may be more to do.
fn Exchange.send_frames(edit self) -> Bool {
  // A band that is being stopped mustn't be sent more, or an end mark.
  if @outlets.any(outlet => outlet.is_out_of_grace()) { return false }

  end = Clock.monotonic() + sending_time + sending_time_per_command * (@inlets.size + @outlets.size)
  loop {
    if @has_spools { @tend_spools() }
    var has_moved = @send_next()

    // Only what's in the way is spooled, so a band that keeps up never touches the disk.
    is_in_the_way = @has_spools and (@aligner.is_frame_complete() or @aligner.is_finished())
    for _ in 0..@outlets.size {
      band = replace(edit @next_band, (@next_band + 1) % @outlets.size)
      if not @outlets[band].advance(is_in_the_way, edit @chunk) { continue }
      now = Clock.monotonic()
      @stopwatch.note_movement(now)
      if now >= end { return true }
      has_moved = true
    }

    if not has_moved { return false }
  }
}

// A frame goes out only when every band has taken or spooled the one before. That bounds the
// memory, and passes a slow band's pace back to the readers. Returns whether one went out.
fn Exchange.send_next(edit self) -> Bool {
  if @outlets.any(outlet => outlet.holds_others_up()) { return false }
  if pass_frame(edit @aligner, edit @outlets) { return true }
  if @aligner.is_finished() {
    for edit outlet in @outlets { outlet.end() }
  }

  false
}

fn pass_frame(edit aligner: Aligner, edit outlets: [Outlet]) -> Bool {
  proved require every outlet in outlets { is_up_to_date(outlet, aligner) }
  claim every outlet in outlets { is_up_to_date(outlet, aligner) }
  claim every band, outlet in outlets { outlet.channels == (old outlets)[band].channels }

  spec var passed = List<Frame>()
  is_sent = aligner.send_frame(frame => {
    send_to_all(edit outlets, frame)
    spec passed = passed + [frame]
  })

  // The ledger records just the frame that the bands were given.
  prove passed.size == Int(is_sent)
    and aligner.ledger.frames == (old aligner).ledger.frames + passed
  prove is_sent or identical(outlets, old outlets)
  is_sent
}

fn send_to_all(edit outlets: [Outlet], frame: Frame) {
  claim every band, outlet in outlets {
    before = (old outlets)[band]
    outlet.channels == before.channels
      and outlet.process.status == before.process.status
      and not outlet.is_ended()
      and (before.is_open() or not outlet.is_open())
      and outlet.saves_only_after_exit() == before.saves_only_after_exit()
      and outlet.given == if before.is_open() { before.given + [frame] } else { before.given }
  }

  for edit outlet in outlets { outlet.send(frame) }
}

fn Exchange.note_band_exit(edit self, band: Size) {
  edit outlet = @outlets[band]
  has_died = outlet.process.poll() and outlet.process.status is not :stopped
  if has_died and outlet.has_left_early() and not outlet.is_open() { @stop_for(band) }
}

// Saves the frames of the analyses that have ended, and stops the run if a saved file is full.
fn Exchange.tend_spools(edit self) {
  @start_saving()
  if @outlets.find_where(outlet => not outlet.is_open()) is some(band)
      and @aligner.feeds.any(feed => feed.state is :open) {
    @log_band_news()
    @stop_for(band)
  }
}

fn Exchange.start_saving(edit self) {
  for band, edit outlet in @outlets {
    name = @plan.bands[band].name
    if outlet.start_saving(name) {
      Log.line("band {name}: the analysis {outlet.process.status}, so its frames are being saved")
    }
  }
}
