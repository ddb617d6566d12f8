// Where the checkpoint is kept between runs.
import ./progress { Checkpoint }

pub port Checkpoints {
  save(checkpoint: Checkpoint) keeps within forever -> saved | failed(Text)
}
