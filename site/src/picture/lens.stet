// Which part of the bay the window shows. It glides in to ride with a ray, and back out again.
import shading { Camera2d, Vec2, exp, mix, vec2 }

// The share of the bay's width that's seen while riding.
const close_up: F32 = 0.36

// Both are shares of the bay's size, so they still hold when that changes.
pub data Lens { center: Vec2 = vec2(0.5, 0.5), span: F32 = 1 }

// `subject` is a place in the bay, or none to see all of it.
pub fn Lens.glide(edit self, subject: Vec2?, bay_size: Vec2, seconds: F32) {
  ease = 1 - exp(-seconds * 1.5)
  @center = @center.mix((subject else bay_size / 2) / bay_size, ease)
  @span = mix(@span, if subject is none { 1 } else { close_up }, ease)
}

// It never looks beyond the shore.
pub fn Lens.camera(self, bay_size: Vec2) -> Camera2d {
  corner = (@center - vec2(@span, @span) / 2).map(share => share.clamp(0, max(1 - @span, 0)))
  Camera2d { top_left: corner * bay_size, size: bay_size * @span }
}
