// The maps as pictures, and the page that shows them with their legends.
import markup
import ./bands { Edges, Tally }
import ./mixing { Source }
import ./png { Color }
import ./report

const unknown_color = 0x9a9a9a

// These get darker as they get louder, so that they can be told apart without seeing hues.
const quiet_to_loud: [Color; 6] = [0xe8f3e0, 0xf7dc8a, 0xf0a04f, 0xd6533c, 0x952450, 0x421257]

// Spreads the bands evenly along those colors.
fn band_color(band: Int, last_band: Int) -> Color {
  require 0 <= band <= last_band, last_band > 0

  position = band * (quiet_to_loud.size - 1)
  (before, after) =
    (quiet_to_loud[position / last_band], quiet_to_loud[position.ceil_div(last_band)])
  var color = 0
  for shift in [16, 8, 0] {
    (start, end) = ((before >> shift) & 0xff, (after >> shift) & 0xff)
    color = color * 256 + start + (end - start) * (position % last_band) / last_band
  }

  color
}

table source_color(source: Source) -> Color {
  :road     => 0xe69f00
  :rail     => 0x0b5d91
  :aircraft => 0xa6d8f0
}

fn padded(colors: [Color]) -> List<Color> {
  List<Color>.filled_by(256, at => colors.get(at) else unknown_color)
}

pub fn band_palette(edges: Edges) -> List<Color> {
  padded(List<Color>.filled_by(edges.size + 1, band => band_color(band, edges.size)))
}

pub fn source_palette() -> List<Color> { padded(Source.all.map(source => source_color(source))) }

fn legend_row(color: Color, name: Str, residents: Str = "") -> Html {
  """
    <tr><td><svg width="22" height="14"><rect width="22" height="14" fill="#{color.hex(6)}"/></svg>
    {name}</td><td>{residents}</td></tr>
    """
}

const style: Html = embed "style.html"

pub fn page(
  title: Str,
  tally: Tally,
  edges: Edges,
  band_picture: Str,
  source_picture: Str,
) -> Html {
  format = report.CountFormat(tally.by_band + [tally.lacking_data])
  var band_rows = List<Html>()
  for band, count in tally.by_band {
    color = band_color(band, edges.size)
    band_rows.push(legend_row(color, report.band_name(band, edges), format.people(count)))
  }

  band_rows.push(legend_row(unknown_color, "lacking data", format.people(tally.lacking_data)))
  var source_rows = Source.all.map(source => legend_row(source_color(source), source.name))
  source_rows.push(legend_row(unknown_color, "lacking data"))
  """
    <!doctype html>
    <html lang="en"><meta charset="utf-8"><title>{title}</title>{style}
    <h1>{title}</h1>
    <h2>Noise bands</h2>
    <section><img src="./{band_picture}" alt="A map of the noise bands">
    <table><tr><th>Daily level</th><th>Residents</th></tr>{band_rows}</table></section>
    <h2>Loudest source</h2>
    <section><img src="./{source_picture}" alt="A map of the loudest sources">
    <table>{source_rows}</table></section>
    </html>

    """
}

expect band_palette([55, 60, 65, 70, 75])[..6] == quiet_to_loud[..]
expect band_palette([55, 65])[..4] == [0xe8f3e0, 0xe37a46, 0x421257, unknown_color]
expect band_palette([55])[bands.no_band] == unknown_color
