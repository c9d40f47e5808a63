// Logs the states that last for many turns of the loop, once each.
part of exchange

// Each has the position of its antenna or band. Only a silence can end, and then be news again.
type News = silence(Size) | killed_leftovers(Size) | disk_failure(Size) | full_spool(Size)

fn Exchange.log_silences(edit self) {
  for antenna, feed in @aligner.feeds {
    name = @plan.antennas[antenna].name
    if @aligner.is_given_up(feed) {
      if @logged.add(:silence(antenna)) {
        Log.line("antenna {name}: silent, so going on without it")
      }
    } else if @logged.swap_remove(:silence(antenna)) {
      Log.line("antenna {name}: back")
    }
  }
}

fn Exchange.log_band_news(edit self) {
  for band, outlet in @outlets {
    name = @plan.bands[band].name
    if outlet.process.were_leftovers_killed and @logged.add(:killed_leftovers(band)) {
      Log.line("band {name}: its leftovers were killed")
    }

    if outlet.disk_failure() is some(failure) and @logged.add(:disk_failure(band)) {
      Log.line("band {name}: can't keep its frames on disk: {failure}")
    }

    if outlet.was_ever_full() and @logged.add(:full_spool(band)) {
      Log.line("band {name}: its spool is full")
    }
  }
}
