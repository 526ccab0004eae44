// Reads back the shapes that a map fills, so that tests can ask what's painted where.

pub data Pixel { x: F64, y: F64 }

type Ring = List<Pixel>

// It paints what's inside its rings, or within `reach` of them.
pub data Patch { fill: Text, title: Text, rings: List<Ring>, reach: F64, clip: Ring? }

// From the bottom to the top.
pub data Picture { patches: List<Patch> }

// What an element passes on to those inside it.
data Style { fill: Text, stroke: Text?, has_round_joins: Bool, clip: Ring?, clip_id: Text? }

pub fn Picture.new(svg: Str) -> Picture {
  var patches = List<Patch>(), clips = Map<Text, Ring>()
  var styles: List<Style> = [
    Style { fill: "black", stroke: none, has_round_joins: false, clip: none, clip_id: none },
  ]
  for piece in svg.replace("\"", "'").split('<') {
    (tag, some(text)) = piece.cut('>') else continue
    if tag.starts_with("/") {
      _ = styles.pop()
      continue
    }

    var style = copy styles[styles.size - 1]
    if attribute(tag, "fill") is some(fill) { style.fill = fill }
    if attribute(tag, "stroke") is some(stroke) { style.stroke = stroke }
    if attribute(tag, "stroke-linejoin") is some(join) { style.has_round_joins = join == "round" }
    if attribute(tag, "clip-path") is some(link) { style.clip = clips[link] }
    match tag.cut(' ').0 {
      "clipPath" => style.clip_id = attribute(tag, "id")
      "polygon" | "path" => if style.clip_id is some(id) {
        clips["url(#{id})"] = rings(tag)[0]
      } else {
        patches.push(style.patch(tag, rings(tag), radius: 0.0))
      }
      "circle" => {
        centre = Pixel { x: measure(tag, "cx"), y: measure(tag, "cy") }
        patches.push(style.patch(tag, [[centre]], radius: measure(tag, "r")))
      }
      "title" => if edit patches.last() is some(patch) and patch.title.is_empty() {
        patch.title = text
      }
      else => {}
    }

    if not tag.ends_with("/") { styles.push(style) }
  }

  Picture { patches }
}

// An outline with no length isn't stroked. In a small copy of the map, librsvg takes one of a few
// hundredths of a pixel to have none.
const shortest_outline = 0.05

// A stroke only counts if it's round, and in the colour of the fill.
fn Style.patch(self, tag: Str, take rings: List<Ring>, radius: F64) -> Patch {
  is_stroked = @stroke == @fill
    and @has_round_joins
    and rings.any(ring => ring.any(corner => corner.distance_to(ring[0]) >= shortest_outline))
  reach = radius + if is_stroked { measure(tag, "stroke-width") / 2.0 } else { 0.0 }
  Patch { fill: @fill, title: "", rings, reach, clip: @clip }
}

fn measure(tag: Str, name: Str) -> F64 { number(attribute(tag, name) else panic("it has {name}")) }

fn attribute(tag: Str, name: Str) -> Text? {
  rest = try tag.cut_text(" {name}='").1
  Text(rest.cut('\'').0)
}

// A path has to be written as `Mx,y x,y x,yZ`, once for each ring.
fn rings(tag: Str) -> List<Ring> {
  outline = attribute(tag, "points") else attribute(tag, "d") else panic("a shape has an outline")
  outline.replace("M", "")
    .split('Z')
    .filter(ring => not ring.is_blank())
    .map(ring => ring.words().map(pair => {
      (x, some(y)) = pair.cut(',') else panic("{pair} is a pair")
      Pixel { x: number(x), y: number(y) }
    }))
}

fn number(text: Str) -> F64 { text.to_float() else panic("{text} is a number") }

// The fill and the title of each patch that paints a pixel, from the bottom to the top.
pub fn Picture.at(self, pixel: Pixel) -> List<(Text, Text)> {
  @patches.filter_map(patch => if patch.paints(pixel) { (patch.fill, patch.title) } else { none })
}

// SVG fills what an outline winds around.
fn Patch.paints(self, pixel: Pixel) -> Bool {
  is_inside = @rings.sum(ring => winding(ring, pixel)) != 0
    or (@reach > 0.0 and @rings.any(ring => pixel.is_near(ring, @reach)))
  if @fill == "none" or not is_inside { return false }
  if @clip is some(clip) { winding(clip, pixel) != 0 } else { true }
}

fn winding(ring: [Pixel], pixel: Pixel) -> Int {
  var turns = 0, from = ring[ring.size - 1]
  for to in ring {
    if (from.y <= pixel.y) != (to.y <= pixel.y) {
      crossing = from.x + (pixel.y - from.y) / (to.y - from.y) * (to.x - from.x)
      if crossing > pixel.x {
        turns += if to.y > from.y { 1 } else { -1 }
      }
    }

    from = to
  }

  turns
}

fn Pixel.distance_to(self, other: Pixel) -> F64 { (@x - other.x).hypot(@y - other.y) }

fn Pixel.is_near(self, ring: [Pixel], reach: F64) -> Bool {
  any at in 0..ring.size {
    (from, to) = (ring[at], ring[(at + 1) % ring.size])
    (right, down) = (to.x - from.x, to.y - from.y)
    along = (@x - from.x) * right + (@y - from.y) * down
    share = if from == to { 0.0 } else { (along / (right * right + down * down)).clamp(0.0, 1.0) }
    @distance_to(Pixel { x: from.x + share * right, y: from.y + share * down }) <= reach
  }
}
