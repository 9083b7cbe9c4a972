// Why a pair won't run.
import ./part { Part }

pub type Rejection =
  | lets_go(contact: F64)
  | too_much_play
  | blade_too_wide(widest: F64)
  | axle_too_wide(widest: F64)
  | ring_too_small
  | too_far(usual: F64, most: F64)
  | undercut(gear: Part)
