import ../rules/tables { Color }

pub view StickerIcon(color: Color, ...span) {
  <span class="sticker sticker-{color.name}" role="img" aria-label={color.name} ...></span>
}
