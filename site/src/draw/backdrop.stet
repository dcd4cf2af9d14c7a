// What's drawn behind the fibers: the sheet with its gradients and landing places, the barriers,
// and the dark around.
import gpu
import graphics { RenderPass }
import shading { Rgb, Vec2, abs, exp, fract, noise, rgb, saturate, sin, smoothstep, vec2, white }
import ../rules/anatomy
import ../rules/lattice
import ../rules/sampling
import ../rules/tissue { Patch, Tissue, barrier_reach, glow_reach }
import ./palette

// The alpha channel rises from 0 at any edge of the open sheet to 1 a few cells inside it.
pub fn draw(edit pass: RenderPass, tissue: Tissue, pixel_size: F32) {
  patches = gpu.Buffer.of(tissue.patches)
  pass.fill_with_alpha(:replace, pixel => {
    at = pixel.position_2d()
    patch = sampling.patch_at(patches.items(), at)
    lines = max(
      contour(patch.chemicals.x, pixel.width_of(_ => patch.chemicals.x)),
      contour(patch.chemicals.y, pixel.width_of(_ => patch.chemicals.y)),
    )
    surroundings(at, patch)
      .mix(sheet(at, patch, lines), smoothstep(-pixel_size, pixel_size, patch.sheet))
      .mix(palette.night, smoothstep(-1.8, 0, patch.barrier) * 0.8)
      .mix(barrier(at, patch), smoothstep(-pixel_size, pixel_size, patch.barrier))
      .with_alpha(saturate(min(patch.sheet / glow_reach, -patch.barrier / barrier_reach)))
  })
}

// Lines join the points where a chemical has the same level, as on a map of hills. `change` is how
// much the level changes over one pixel.
fn contour(level: F32, change: F32) -> F32 {
  smoothstep(change * 1.1 + 0.00001, 0, abs(fract(level * 5) - 0.5) / 5)
}

fn sheet(at: Vec2, patch: Patch, lines: F32) -> Rgb {
  stain = palette.color_of(patch.chemicals).mix(rgb(0.25, 0.3, 0.8), 0.18)
  place = smoothstep(0.46, 0.3, distance_to_place(at))
  rim = exp(-abs(patch.sheet) * 4) * 0.35 + exp(-abs(patch.sheet) * 0.5) * 0.04
  stain * (0.016 + place * 0.034 + lines * 0.16) + stain.mix(white, 0.25) * rim
}

// The centers of the hexagons make two rectangular grids, one for even rows and one for odd.
fn distance_to_place(at: Vec2) -> F32 {
  period = vec2(1, lattice.row_height * 2)
  even = ((at / period + 0.5).map(fract) - 0.5) * period
  odd = ((at / period).map(fract) - 0.5) * period
  min(even.length(), odd.length())
}

// A dashed outline remains where the sheet has been cut away.
fn surroundings(at: Vec2, patch: Patch) -> Rgb {
  offset = at - anatomy.sheet_center
  dashes = smoothstep(0, 0.4, sin(offset.y.atan2(offset.x) * 90))
  outline = smoothstep(0.22, 0.05, abs(anatomy.depth_in_sheet(at))) * dashes
  halo = exp(-abs(patch.sheet) * 1.6) * smoothstep(-3, -1, patch.sheet)
  palette.night + rgb(0.3, 0.36, 0.7) * (outline * 0.2 + halo * 0.07)
}

fn barrier(at: Vec2, patch: Patch) -> Rgb {
  grain = noise(at * 1.3) * 0.6 + noise(at * 3.7) * 0.4
  rgb(0.55, 0.62, 0.85) * (0.2 + grain * 0.2 + exp(-abs(patch.barrier) * 4) * 1.1)
}
