// How paint colors the light that passes through it.
import shading { Rgb, Vec3, exp, rgb, vec3 }
import ../mix { Mix }

// The grains of rose, indigo and teal in a mixture, in units of `per` grains.
pub fn amounts(mix: Mix, per: F64) -> Vec3 {
  vec3(F32(F64(mix.rose) / per), F32(F64(mix.indigo) / per), F32(F64(mix.teal) / per))
}

// The same for each microliter, where 1.0 is a hundred grains.
pub fn strength(mix: Mix) -> Vec3 { amounts(mix, F64(max(mix.water, 1)) * 100.0) }

// The share of each color of light that gets through this much of each pigment.
pub fn tint(paint: Vec3) -> Rgb {
  // Thick paint also scatters light back, so it deepens toward its own color and not toward black.
  thinned = paint * (1 / (1 + (paint.x + paint.y + paint.z) * 0.55))
  absorbed = rgb(0.16, 3.6, 1.5) * thinned.x
    + rgb(2.6, 3.5, 0.3) * thinned.y
    + rgb(4.4, 0.62, 0.55) * thinned.z
  absorbed.map(amount => exp(-amount))
}
