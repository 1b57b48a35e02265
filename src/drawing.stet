// The few SVG shapes that the chart is made of. Their looks are in chart_style.html, by class.
import markup

pub data Point { x: F64, y: F64 }

pub fn px(pixels: F64) -> Text { pixels.to_fixed(1) }

pub fn text(class: Str, x: F64, y: F64, words: Str) -> Html {
  "<text class='{class}' x='{px(x)}' y='{px(y)}'>{words}</text>\n"
}

// The viewer spaces the letters to fill `width`, whatever its fonts are.
pub fn fitted_text(class: Str, x: F64, y: F64, width: F64, words: Str) -> Html {
  "<text class='{class}' x='{px(x)}' y='{px(y)}' textLength='{px(width)}'>{words}</text>\n"
}

pub fn upward_text(class: Str, x: F64, y: F64, words: Str) -> Html {
  "<g transform='rotate(-90)'>{text(class, -y, x, words)}</g>\n"
}

pub fn segment(class: Str, x1: F64, y1: F64, x2: F64, y2: F64) -> Html {
  "<line class='{class}' x1='{px(x1)}' y1='{px(y1)}' x2='{px(x2)}' y2='{px(y2)}'/>\n"
}

pub fn rectangle(class: Str, x: F64, y: F64, width: F64, height: F64) -> Html {
  "<rect class='{class}' x='{px(x)}' y='{px(y)}' width='{px(width)}' height='{px(height)}'/>\n"
}

fn coordinates(points: [Point]) -> Text {
  points.map(point => "{px(point.x)},{px(point.y)}").join(" ")
}

pub fn polyline(class: Str, points: [Point]) -> Html {
  "<polyline class='{class}' points='{coordinates(points)}'/>\n"
}

pub fn polygon(class: Str, points: [Point]) -> Html {
  "<polygon class='{class}' points='{coordinates(points)}'/>\n"
}

pub fn circle(class: Str, center: Point, radius: F64) -> Html {
  "<circle class='{class}' cx='{px(center.x)}' cy='{px(center.y)}' r='{px(radius)}'/>\n"
}

// It's wide enough to go around a day's marker.
pub fn ring(class: Str, center: Point) -> Html { circle("ring {class}", center, 7.0) }

pub fn diamond(class: Str, center: Point, radius: F64) -> Html {
  corners = [(0.0, -radius), (radius, 0.0), (0.0, radius), (-radius, 0.0)]
  polygon(class, corners.map(((x, y)) => Point { x: center.x + x, y: center.y + y }))
}
