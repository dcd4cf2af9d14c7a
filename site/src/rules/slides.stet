// Ready-made pictures to show the eye. Each is a formula for how far a point of the unit disc is
// outside the picture's bright parts.
import math { tau }
import shading { Vec2, abs, fract, sin, smoothstep, vec2 }
import ./stroke { Stroke }

pub table Slide | label: Str {
  fish          | "Fish"
  cat           | "Cat"
  grid          | "Grid"
  spiral        | "Spiral"
  blank         | "Blank"
}

// This runs from 0 to 1.
pub fn Slide.brightness(self, at: Vec2, time: F32) -> F32 {
  outside = match self {
    :fish => min(fish(at, time), bubbles(at, time))
    :cat => cat(at, time)
    :grid => min(stripes(at.x * 3), stripes(at.y * 3)) / 3 - 0.036
    :spiral => stripes(at.length() * 2.6 + at.y.atan2(at.x) / F32(tau) - time * 0.3) / 2.6 - 0.06
    :blank => 1
  }

  smoothstep(0.012, -0.012, outside)
}

fn stripes(across: F32) -> F32 { abs(fract(across) - 0.5) }

fn disc(at: Vec2, center: Vec2, radius: F32) -> F32 { (at - center).length() - radius }

fn line(at: Vec2, from: Vec2, to: Vec2) -> F32 { Stroke { from, to }.distance_to(at) - 0.026 }

// It swims to the right, as a wave runs down its body.
fn fish(point: Vec2, time: F32) -> F32 {
  sway = sin(point.x * 3 + time * 2.4) * (0.7 - point.x) * 0.045
  at = point - vec2(0, 0.08 + sway)
  body = disc(vec2(at.x, abs(at.y)), vec2(0.16, -0.32), 0.7)
  tail =
    max(max(abs(at.y) * 0.75 + (at.x + 0.36) * 0.66, -0.8 - at.x), -disc(at, vec2(-1.25, 0), 0.58))
  fin = max(
    max(disc(at, vec2(-0.08, -0.16), 0.46), -disc(at, vec2(-0.55, -0.45), 0.45)),
    max(at.y, 0.06 - body),
  )
  eye = disc(at, vec2(0.52, -0.06), 0.075)
  bands = max(stripes((at - vec2(0.9, 0)).length() * 4 + 0.1) / 4 - 0.03, abs(at.x - 0.12) - 0.34)
  min(max(body, -min(eye, bands)), min(tail, fin))
}

fn bubbles(at: Vec2, time: F32) -> F32 {
  var nearest: F32 = 1
  for k in 0..2 {
    rise = fract(time * 0.14 + F32(k) / 2)
    center = vec2(0.8 - rise * rise * 0.5, 0.05 - rise * 1.2)
    nearest = min(nearest, abs(disc(at, center, rise * 0.17)) - 0.026)
  }

  nearest
}

// The face is the same on both sides, but for its eyes, which look around.
fn cat(point: Vec2, time: F32) -> F32 {
  at = vec2(abs(point.x), point.y)
  head = disc(at * vec2(0.88, 1), vec2(0, 0.12), 0.56)
  ear = min(
    line(at, vec2(0.2, -0.42), vec2(0.52, -0.72)),
    line(at, vec2(0.52, -0.72), vec2(0.57, -0.15)),
  )
  whiskers =
    min(line(at, vec2(0.34, 0.25), vec2(0.9, 0.16)), line(at, vec2(0.34, 0.35), vec2(0.83, 0.45)))
  nose = disc(at * vec2(0.7, 1), vec2(0, 0.24), 0.055)
  mouth = max(abs(disc(at, vec2(0.11, 0.34), 0.11)) - 0.026, 0.28 + at.x * 0.4 - at.y)
  glancing = vec2(abs(point.x - sin(time * 0.9) * 0.06), point.y)
  eyes = disc(glancing * vec2(1, 0.7), vec2(0.25, -0.02), 0.085)
  min(min(min(abs(head) - 0.03, ear), min(whiskers, eyes)), min(nose, mouth))
}
