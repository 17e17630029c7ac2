// What every shader needs to know about the frame that it's drawing.
import shading { Camera2d, Vec2 }

// `pixel` is the width of a pixel, in the bay's units. The bay moves in steps that are longer than
// a frame, so things are drawn where they were `lag` seconds before the latest step. `sway` is an
// angle that turns slowly, for whatever shimmers.
pub data View { camera: Camera2d, bay_size: Vec2, pixel: F32, lag: F32, sway: F32 }
