import ./basics { MemberId }

pub const ann = MemberId(1)
pub const bo = MemberId(2)
pub const cy = MemberId(3)

pub fn everyone() -> Set<MemberId> { Set.of([ann, bo, cy]) }
