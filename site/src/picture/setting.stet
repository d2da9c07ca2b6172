import shading { Vec2 }

// How things are where a figure stands. `foot` is its point on the sheet, `pixel` is a pixel's size
// in paces, and `time` is in seconds. A figure ages all at once, as thunder passes its foot.
pub data Setting { foot: Vec2, pixel: F32, time: F32, year: F32, cold: F32, tremor: F32 }
