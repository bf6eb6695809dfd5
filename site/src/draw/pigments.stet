// How paint colors the light that passes through it.
import shading { Rgb, Vec3, exp, rgb, vec3 }
import ../mix { Mix }

// The grains of rose, gold and blue in a mixture, in units of `per` grains.
pub fn amounts(mix: Mix, per: F64) -> Vec3 {
  vec3(F32(F64(mix.rose) / per), F32(F64(mix.gold) / per), F32(F64(mix.blue) / per))
}

// The same for each microliter, where 1.0 is a hundred grains.
pub fn strength(mix: Mix) -> Vec3 { amounts(mix, F64(max(mix.water, 1)) * 100.0) }

// The share of each color of light that gets through this much of each pigment.
pub fn tint(paint: Vec3) -> Rgb {
  // Thick paint also scatters light back, so it deepens toward its own color and not toward black.
  thinned = paint * (1 / (1 + (paint.x + paint.y + paint.z) * 0.55))
  absorbed = rgb(0.16, 3.6, 1.5) * thinned.x
    + rgb(0.02, 0.75, 4.6) * thinned.y
    + rgb(4.2, 1.35, 0.22) * thinned.z
  absorbed.map(amount => exp(-amount))
}
