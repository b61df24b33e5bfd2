// Labels the cut pieces, which can be of any shape and far smaller than any whole slab.
part of drawing

// The room that lettering takes, in a wide font.
const digit_width = 11
const size_letter_width = 7
const suggested_letter_width = 10
const padding = 4
const one_line_height = 18
const two_line_height = 34

// A laid piece's number or a suggested one's size. If it doesn't fit on the piece, it goes on a
// tag.
data Caption {
  text: Text,
  is_suggested: Bool,
  width: Int,
  size: Text? = none,  // a second line, for a laid piece that has room for it
  room: Frame,
  fits: Bool = true,
  tag: Frame? = none,
}

fn captions(design: Design, scale: Scale) -> List<Caption> {
  site = design.plan.site
  if not site.may_cut() { return [] }

  var found = List<Caption>(), taken = ruler_frames(site, scale)
  for i, slab in design.plan.slabs + design.suggested {
    (shape, size) = (Shape(site, slab, scale), slab.size().text())
    caption = if i < design.plan.slabs.size {
      number_caption(shape, "{i + 1}", size)
    } else {
      one_line_caption(shape, size, is_suggested: true)
    }

    taken.push(caption.space())
    if not cuts.is_whole(site, slab) { found.push(caption) }
  }

  too_small = found.filter(caption => not caption.fits).map(caption => caption.room)
  var sheet = Sheet(site, scale, too_small, taken)
  for edit caption in found {
    if not caption.fits {
      caption.tag = sheet.place(caption.room, F64(caption.width + padding))
    }
  }

  found
}

fn number_caption(shape: Shape, number: Str, size: Str) -> Caption {
  width = max(number.size * digit_width, size.size * size_letter_width) + padding
  if shape.room_for(width, two_line_height) is some(room) {
    Caption { text: number, is_suggested: false, width, size, room }
  } else {
    one_line_caption(shape, number, is_suggested: false)
  }
}

fn one_line_caption(shape: Shape, text: Str, is_suggested: Bool) -> Caption {
  width = text.size * (if is_suggested { suggested_letter_width } else { digit_width }) + padding
  room = shape.room_for(width, one_line_height)
  Caption {
    text,
    is_suggested,
    width,
    room: room else shape.largest_room(),
    fits: room is not none,
  }
}

// What a tag mustn't hide: the lettering, or the piece itself if it's too small for any.
fn Caption.space(self) -> Frame {
  if not @fits { return @room }
  (x, y) = @room.middle()
  Frame.around(
    x,
    y,
    F64(@width),
    F64(if @size is none { one_line_height } else { two_line_height }),
  )
}

fn ruler_frames(site: Site, scale: Scale) -> List<Frame> {
  width = F64("{max(site.width(), site.height())}".size * size_letter_width)
  var frames = List<Frame>()
  for x in 0..site.width() by scale.squares {
    frames.push(Frame.around(scale.middle(x), -12.0, width, 10.0))
  }

  for y in 0..site.height() by scale.squares {
    frames.push(Frame.around(-16.0, scale.middle(y), width, 10.0))
  }

  frames
}

// How far the tags reach, to the right and down.
fn extent_of_tags(shown: [Caption]) -> (Int, Int) {
  var right = 0.0, bottom = 0.0
  for tag in shown.filter_map(caption => caption.tag) {
    (right, bottom) = (max(right, tag.x + tag.width), max(bottom, tag.y + tag.height))
  }

  (whole_pixels(right), whole_pixels(bottom))
}

fn whole_pixels(length: F64) -> Int { length.ceil().to_int() else panic("a tag is near its piece") }

// The lines go first, so that none runs over a tag.
fn draw_captions(shown: [Caption]) -> List<Html> {
  shown.filter_map(caption => leader(caption.room, try caption.tag))
    + shown.filter_map(caption => tag_box(try caption.tag))
    + shown.map(caption => lettering(caption))
}

fn leader(room: Frame, tag: Frame) -> Html {
  ((x, y), (tag_x, tag_y)) = (room.middle(), tag.middle())
  """
    <path d="M{x} {y}L{tag_x} {tag_y}" stroke="#fff" stroke-width="3.5"/>
    <path class="leader" d="M{x} {y}L{tag_x} {tag_y}" stroke="#2e2a24" stroke-width="1.5"/>
    <circle cx="{x}" cy="{y}" r="2.5" fill="#2e2a24"/>

    """
}

fn tag_box(tag: Frame) -> Html {
  Frame { x, y, width, height } = tag
  """
    <rect class="tag" x="{x}" y="{y}" width="{width}" height="{height}" rx="6" fill="#fff" stroke="#2e2a24"/>

    """
}

fn lettering(caption: Caption) -> Html {
  place = caption.tag else caption.room
  if caption.is_suggested { return suggested_size(place, caption.text) }
  if caption.size is some(size) { return number_and_size(place, caption.text, size) }

  (x, y) = place.middle()
  "<text class='number' x='{x}' y='{y + 5.0}'>{caption.text}</text>\n"
}
