# rubbersheet

A Stet package that builds an invertible piecewise affine warp from matched landmarks.
