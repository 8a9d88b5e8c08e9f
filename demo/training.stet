// Trains the codec that the demo uses. The scripts and the benchmarks use it too.

import voicetrim { Codec, TrainingOptions }
import ./voices

pub fn demo_codec() -> Codec {
  recordings = List.filled_by(30, speaker => voices.babble(speaker, seconds: 10))
  voicetrim.train(recordings, TrainingOptions { max_blocks: 30_000 })
}
