// The world moves in ticks. At the usual speed, a day passes each second.

pub const ticks_per_day = 20
