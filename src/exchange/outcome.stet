// What a finished run leaves for its report.
part of exchange

// How an antenna's last reader ended, and how many came before it.
pub data ReaderOutcome { status: Status, restarts: Restarts }

pub data BandOutcome {
  status: Status,
  frames_read: Int,
  frames_saved: Size,
  has_left_early: Bool,
  were_leftovers_killed: Bool,
  given: ProofOnly<List<Frame>>,
}

pub type Outcome {
  pub readonly aligner: Aligner,
  pub readonly readers: List<ReaderOutcome>,
  pub readonly bands: List<BandOutcome>,
  pub readonly has_spools: Bool,
}
  // However a run ends, its report counts every accepted row in a frame.
  claim @aligner.is_finished()

  // A band that has ended without being given every frame is marked as having left early.
  claim every band in @bands {
    band.given == @aligner.ledger.frames or band.has_left_early or band.status is :running
  }

fn Exchange.into_outcome(take self) -> Outcome {
  // Each antenna's restarts are its own, and it's judged by its last reader.
  claim result.readers.size == (old self).inlets.size
  claim every index, reader in result.readers {
    reader.status == (old self).inlets[index].process.status
      and reader.restarts == (old self).inlets[index].restarts
  }

  // Each band is judged by how its own analysis ended.
  claim result.bands.size == (old self).outlets.size
  claim every index, band in result.bands {
    band.status == (old self).outlets[index].process.status
      and band.were_leftovers_killed == (old self).outlets[index].process.were_leftovers_killed
  }

  // Rows that no band stayed for still make frames, so that the report counts those as lost.
  @aligner.finish()

  var bands = List<BandOutcome>()
  for edit outlet in @outlets {
    frames_read = outlet.count_frames_read()
    bands.push(BandOutcome {
      status: outlet.process.status,
      frames_read,
      frames_saved: outlet.frames_saved(),
      has_left_early: outlet.has_left_early(),
      were_leftovers_killed: outlet.process.were_leftovers_killed,
      given: outlet.given,
    })
  }

  Outcome {
    readers: @inlets.map(inlet => {
      ReaderOutcome { status: inlet.process.status, restarts: inlet.restarts }
    }),
    bands,
    has_spools: @has_spools,
    aligner: take @aligner,
  }
}
