// Each lane has its own color, in the picture and in its labels.
import ./race { Lane }

const lane_colors: [u32; 10] = [
  0xf2432f, 0xffd21f, 0xf4f4f0, 0xff8a1c, 0x8fe03a, 0xf04fc0, 0x5cc4ff, 0xffb3a6, 0xa98bff,
  0x4ff0c8,
]

pub fn lane_color(lane: Lane) -> u32 { lane_colors[(lane - 1) % lane_colors.size] }
