# Kaleidoscope in Curved Space

Says whether a mirrored triangle fits a sphere, a plane or a hyperbolic disk.
