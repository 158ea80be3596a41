// The six colors. style.css has the same ones, for the panels.
import shading { Rgb, srgb }

const inks: [Rgb; 6] = [
  srgb(0xff4d5e),
  srgb(0xff9a2e),
  srgb(0xffe44d),
  srgb(0x3ddc84),
  srgb(0x3fb0ff),
  srgb(0xb87bff),
]

// A color goes to the GPU as its position among the six.
pub fn ink(color: u32) -> Rgb { inks[color % 6] }
