// Reads back the polygons and paths that a map fills, so that tests can ask what's painted where.

pub data Pixel { x: F64, y: F64 }

type Ring = List<Pixel>

pub data Patch { fill: Text, title: Text, rings: List<Ring>, clip: Ring? }

// From the bottom to the top.
pub data Picture { patches: List<Patch> }

// What an element passes on to those inside it.
data Style { fill: Text, clip: Ring?, clip_id: Text? }

pub fn Picture.new(svg: Str) -> Picture {
  var patches = List<Patch>(), clips = Map<Text, Ring>()
  var styles: List<Style> = [Style { fill: "black", clip: none, clip_id: none }]
  for piece in svg.replace("\"", "'").split('<') {
    (tag, some(text)) = piece.cut('>') else continue
    if tag.starts_with("/") {
      _ = styles.pop()
      continue
    }

    var style = copy styles[styles.size - 1]
    if attribute(tag, "fill") is some(fill) { style.fill = fill }
    if attribute(tag, "clip-path") is some(link) { style.clip = clips[link] }
    match tag.cut(' ').0 {
      "clipPath" => style.clip_id = attribute(tag, "id")
      "polygon" | "path" => if style.clip_id is some(id) {
        clips["url(#{id})"] = rings(tag)[0]
      } else {
        patches.push(Patch { fill: style.fill, title: "", rings: rings(tag), clip: style.clip })
      }
      "title" => if edit patches.last() is some(patch) and patch.title.is_empty() {
        patch.title = text
      }
      else => {}
    }

    if not tag.ends_with("/") { styles.push(style) }
  }

  Picture { patches }
}

fn attribute(tag: Str, name: Str) -> Text? {
  rest = try tag.cut_text(" {name}='").1
  Text(rest.cut('\'').0)
}

// A path has to be written as `Mx,y x,y x,yZ`, once for each ring.
fn rings(tag: Str) -> List<Ring> {
  outline = attribute(tag, "points") else attribute(tag, "d") else panic("a shape has an outline")
  outline.replace("M", "")
    .split('Z')
    .filter(ring => not ring.is_blank())
    .map(ring => ring.words().map(pair => {
      (x, some(y)) = pair.cut(',') else panic("{pair} is a pair")
      Pixel { x: number(x), y: number(y) }
    }))
}

fn number(text: Str) -> F64 { text.to_float() else panic("{text} is a number") }

// The fill and the title of each patch that paints a pixel, from the bottom to the top.
pub fn Picture.at(self, pixel: Pixel) -> List<(Text, Text)> {
  @patches.filter_map(patch => if patch.paints(pixel) { (patch.fill, patch.title) } else { none })
}

// SVG fills what an outline winds around.
fn Patch.paints(self, pixel: Pixel) -> Bool {
  if @fill == "none" or @rings.sum(ring => winding(ring, pixel)) == 0 { return false }
  if @clip is some(clip) { winding(clip, pixel) != 0 } else { true }
}

fn winding(ring: [Pixel], pixel: Pixel) -> Int {
  var turns = 0, from = ring[ring.size - 1]
  for to in ring {
    if (from.y <= pixel.y) != (to.y <= pixel.y) {
      crossing = from.x + (pixel.y - from.y) / (to.y - from.y) * (to.x - from.x)
      if crossing > pixel.x {
        turns += if to.y > from.y { 1 } else { -1 }
      }
    }

    from = to
  }

  turns
}
