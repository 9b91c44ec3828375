// Chooses between splitting a transfer and letting one go before its readers, when both can be
// done. Either is safe, so this only affects how many steps there are.
//
// Going early is usually best, since it can't creep. But each reader may need a step for each
// detour, which is quadratic if many transfers read the same bytes. So once there has been too much
// of that, splitting gets a turn. The turn is limited, in case it creeps.

const few_readers = 4  // Cuts for no more readers than this aren't counted.
const splits_per_transfer = 4

pub type Patience {
  cuts_left: Int?,  // None once there have been too many.
  splits_left: Int,
}

pub fn Patience.new(transfer_count: Size) -> Patience {
  Patience { cuts_left: transfer_count, splits_left: splits_per_transfer * transfer_count }
}

pub fn Patience.prefers_splitting(self) -> Bool { @cuts_left is none and @splits_left > 0 }

// Records that this many readers may have to be cut for a detour.
pub fn Patience.count_cuts(edit self, readers: Size) {
  if readers <= few_readers { return }
  @cuts_left = if @cuts_left is some(left) and left >= readers { left - readers } else { none }
}

pub fn Patience.count_split(edit self) {
  if @prefers_splitting() { @splits_left -= 1 }
}
