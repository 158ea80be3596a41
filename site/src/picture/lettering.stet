// Words for the shaders. The browser writes them all on one texture, each in a tile of its own.
import browser
import graphics { Sampler, Texture }
import shading { Vec2, log2, vec2 }
import ./shapes { Lens }

const tiles_across: u32 = 16
const tile_width = 192
const tile_height = 96

pub fn write(words: [Text]) -> Texture {
  require words.size <= tiles_across * tiles_across

  across = Int(tiles_across)
  sheet = OffscreenCanvas(across * tile_width, across * tile_height)
  pen = sheet.get_context("2d") else panic("a new canvas has a pen")
  pen.fill_rect(0, 0, sheet.width, sheet.height)
  pen.fill_style = "white"
  pen.font = "700 72px system-ui, 'Helvetica Neue', Arial, sans-serif"
  pen.text_align = :center
  for k, word in words {
    x = k % across * tile_width + tile_width / 2
    pen.fill_text(word, x, k / across * tile_height + 74, tile_width * 0.8)
  }

  sampler = Sampler { repeats: false, srgb: false, most_mipmaps: 5 }
  graphics.create_texture_from_image(sheet.transfer_to_image_bitmap(), sampler)
    else panic("every GPU takes a texture of this size")
}

// How much a word covers a point that's measured from its middle, if its tile is `width` wide.
pub fn cover(sheet: Texture, word: u32, at: Vec2, width: F32, lens: Lens) -> F32 {
  in_tile = at / vec2(width, width / 2)
  if in_tile.max_abs_component() > 0.5 { return 0 }

  tile = vec2(F32(word % tiles_across), F32(word / tiles_across))
  mip_level = max(log2(lens.pixel / width * tile_width) - 0.5, 0)
  sheet.sample((tile + in_tile + 0.5) / F32(tiles_across), mip_level).r.powi(2)
}
