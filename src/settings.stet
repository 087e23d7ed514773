// What the blender asks for on the command line, for every command and both paths.
import ./flavor { Level }
import ./pursuit { MaxKinds }
import ./recipe { Batch, Increment }
import ./tasting { Percent }

// The worst mismatch that a plan accepts.
pub type Limit = Percent where 0 <= it <= 100

pub data Settings {
  max_kinds: MaxKinds,
  batch: Batch,
  increment: Increment,
  tolerance: Level,
  limit: Limit,
} where is_multiple(batch, increment)

// Weights that are multiples of `--round` can only add up to a batch that's one too.
pub fn is_multiple(batch: Batch, increment: Increment) -> Bool {
  batch.units % increment.units == 0
}
