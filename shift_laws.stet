// Rules that compare a shifted chart with its original. They use only what a caller can see.

part of saturation

pub proof fn shift_keeps_temperatures(chart: Table, offset: F32, i: Int) {
  require 0 <= i < chart.size()

  claim if chart.shifted(offset) returns site {
    identical(site.point(i).temperature, chart.point(i).temperature)
  }

  halves.rounding_keeps_a_half(chart.temperatures[i])
}

pub proof fn blend_shift_keeps_temperatures(blend: Blend, offset: F32, curve: Curve, i: Int) {
  require 0 <= i < blend.size(curve)

  claim if blend.shifted(offset) returns site {
    identical(site.point(curve, i).temperature, blend.point(curve, i).temperature)
  }

  halves.rounding_keeps_a_half(blend.chart(curve).temperatures[i])
}
