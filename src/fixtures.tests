import random
import ./blocks { Block }
import ./clustering
import ./codebooks { Codebook }
import ./codecs { Codec }
import ./notes { Note }
import ./stage_coders { StageCoder }
import ./stages { Stage }

// Codebooks of noise code sound poorly, but every rule has to hold for them too.
pub fn untrained_coder(edit rng: random.Rng) -> StageCoder {
  StageCoder { codebooks: List.filled_by(3, _ => clustering.learn([], [], 0, edit rng)) }
}

pub fn untrained_codec(stage_count: Size, seed: Int = 1) -> Codec {
  var rng = random.new(seed)
  Codec.of(List.filled_by(stage_count, _ => untrained_coder(edit rng)))
}

pub fn nearest(codebook: Codebook, target: Block) -> u8 {
  clustering.nearest_codes(codebook, [target])[0]
}

pub fn stages_of(note: Note) -> List<Stage> {
  note.to_bytes()[12..note.size() - 4].load_le32s(word => Stage { word })
}

pub fn squared_error(played: [i16], original: [i16]) -> Int {
  var total = 0
  for i, sample in original { total += (Int(played[i]) - sample).pow(2) }
  total
}
