// Each address has a color, which marks its cell in the eye, its fiber and its match on the sheet.
import shading { Rgb, Vec2, black, rgb, sqrt }

pub const night: Rgb = rgb(0.0024, 0.003, 0.0075)

// The hue goes around the eye, and pales toward its middle.
pub fn color_of(address: Vec2) -> Rgb {
  tint = address * (0.18 / sqrt(address.length_squared() + 0.1))
  from_oklab(0.76 - tint.y * 0.35, tint.x, -tint.y).max(black)
}

// The picture shines in a paler shade, so a fiber that went astray shows as a fleck of another hue.
pub fn lit(address: Vec2) -> Rgb { color_of(address).mix(rgb(1, 0.95, 0.85), 0.14) * 1.35 }

// In Oklab, equal steps look about equally different.
fn from_oklab(lightness: F32, a: F32, b: F32) -> Rgb {
  long = (lightness + a * 0.39634 + b * 0.2158).powi(3)
  medium = (lightness - a * 0.10556 - b * 0.06385).powi(3)
  short = (lightness - a * 0.08948 - b * 1.29149).powi(3)
  rgb(4.07674, -1.26844, -0.0042) * long
    + rgb(-3.30771, 2.60976, -0.70342) * medium
    + rgb(0.23097, -0.34132, 1.70761) * short
}
