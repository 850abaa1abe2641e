import ./basics { MemberId }

pub const ann = MemberId(1)
pub const bo = MemberId(2)
pub const cy = MemberId(3)
