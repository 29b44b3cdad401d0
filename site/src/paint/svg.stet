// For what's drawn as SVG and not on the canvas: the list's maps and the workshop's outlines.
import ../point { Point }
import ../vector { Vector }

pub fn svg_points(outline: [Point]) -> Text {
  outline.map(Vector.at).map(place => "{place.x},{place.y}").join(" ")
}
