// A value for each square of the bay, for finding what's near a place.
import shading { Vec2, vec2 }

pub const tile_width: F32 = 4

pub type Tiles<T> { columns: Int, rows: Int, pub values: List<T> }

pub fn Tiles.filled<T: Copy>(bay_size: Vec2, value: T) -> Tiles<T> {
  columns = (bay_size.x / tile_width).ceil().to_int_clamped(1, 1000)
  rows = (bay_size.y / tile_width).ceil().to_int_clamped(1, 1000)
  Tiles { columns, rows, values: List.filled(columns * rows, value) }
}

// The value for a place. Beyond the shore, it's that of the nearest tile.
pub fn Tiles.at<T>(self, place: Vec2) -> edit T {
  @values[@row_of(place) * @columns + @column_of(place)]
}

pub fn Tiles.center_of<T>(self, tile: Size) -> Vec2 {
  vec2(F32(tile % @columns) + 0.5, F32(tile / @columns) + 0.5) * tile_width
}

// The last row and column may stick out past the shore, and that part doesn't count.
pub fn Tiles.area_of<T>(self, tile: Size, bay_size: Vec2) -> F32 {
  whole = vec2(tile_width, tile_width)
  sides = whole.min(bay_size - (@center_of(tile) - whole / 2))
  sides.x * sides.y
}

// The positions in `values` of the tiles that a square around this place touches.
pub fn Tiles.around<T>(self, place: Vec2, radius: F32) -> List<Size> {
  (first, last) = (place - vec2(radius, radius), place + vec2(radius, radius))
  var tiles = List<Size>()
  for row in @row_of(first)..=@row_of(last) {
    for column in @column_of(first)..=@column_of(last) { tiles.push(row * @columns + column) }
  }

  tiles
}

fn Tiles.column_of<T>(self, place: Vec2) -> Int {
  (place.x / tile_width).to_int_clamped(0, @columns - 1)
}

fn Tiles.row_of<T>(self, place: Vec2) -> Int { (place.y / tile_width).to_int_clamped(0, @rows - 1) }
