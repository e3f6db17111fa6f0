// Turns an eruption into pixels. It works out how each cell looks, and blends those looks across
// the square of pixels that lies between each four cells.
import shading { Rgb, Vec2, rgb, smoothstep, vec2 }

import ./ferns { Ferns }
import ./ground { paint_ground }
import ./image { Image, pixels_per_cell, to_byte }
import ./look { Look, look_at, slope_over_heap }
import ./lump { lump_radius, lump_reach, paint_lump }
import ./pahoehoe
import ./relief { Relief }
import ./sea { surf_depth, under_water, wave_height }
import ./surroundings { Surroundings, surroundings_of }
import ./splats { Splat, wrinkled_skin }
import ./texture { Texture }
import /site/src/lava/field { Field }
import /site/src/lava/grid { Grid }
import /site/src/lava/heap { Heap }
import /site/src/lava/terrain { Terrain }

// Firelight brightens what it falls on, and hangs in the air as a haze.
const firelight = rgb(42, 6, 0.2)
const haze = rgb(0.5, 0.05, 0.002)

const longest_wait = 24

const pixel_size: F32 = 1 / F32(pixels_per_cell)

pub type Painter {
  clouds: Texture,
  plates: Texture,
  relief: Relief,
  // The map with no glow or water. Lava is painted into it too, and stays there when it has set.
  ground: Image,
  ferns: Ferns,
  // Those that have yet to set.
  splats: List<Splat> = [],
  looks: List<Look>,
  // Whether each square showed just the ground when it was last painted.
  is_plain: List<Bool>,
  // The cells that a gob has just landed by, whose squares don't wait for their turn.
  urgent: List<Int> = [],
  turn: Int = 0,
  // There are four bytes for each pixel, as a canvas wants them.
  pub readonly pixels: List<u8>,
}

pub fn Painter.new(terrain: Terrain, seed: u32) -> Painter {
  cells = terrain.grid.size()
  clouds = Texture.clouds()
  (ground, ferns) = paint_ground(terrain, clouds, seed)
  Painter {
    pixels: List.filled(ground.colors.size * 4, u8(255)),
    clouds,
    plates: Texture.plates(),
    relief: Relief(cells),
    ground,
    ferns,
    looks: List.filled(cells, Look {}),
    is_plain: List.filled(cells, false),
  }
}

// Call this after every tick, whether or not that tick is painted.
pub fn Painter.follow(edit self, field: Field) { @relief.follow(field) }

// Rock usually gets into the picture while it's molten, but a gob may have set before it lands.
pub fn Painter.add_heap(edit self, field: Field, heap: Heap) {
  grid = field.terrain.grid
  paint_lump(edit @ground, heap, @clouds, @plates)
  @relief.add_heap(grid, heap.at)
  @urgent += grid.cells_near(heap.at, lump_reach)
  if heap.molten() == 0 {
    @ferns.bury(grid.cells_near(heap.at, lump_radius(heap)))
  } else {
    @splats.push(Splat(field, heap.at))
  }
}

// Returns where the ferns are that lava has reached since this was last called.
pub fn Painter.light_ferns(edit self, field: Field) -> List<Vec2> { @ferns.light(field) }

// Repaints every square that isn't just ground.
pub fn Painter.paint_all(edit self, field: Field) { @paint(field, longest_wait) }

// Most of the picture changes slowly, so its rows take turns to be repainted.
pub fn Painter.paint(edit self, field: Field, turns: Int) {
  @turn += turns
  surroundings = surroundings_of(field)
  @retire_splats(field)
  @update_looks(field, surroundings)
  var waits = List.filled_by(@looks.size, cell => patience(surroundings[cell], @looks[cell]))
  @hurry_heaps(field.terrain.grid, edit waits)
  @paint_due_squares(field, surroundings, waits, turns)
}

fn Painter.retire_splats(edit self, field: Field) {
  @splats.retain(splat => not splat.has_set(field))
}

fn Painter.update_looks(edit self, field: Field, surroundings: [Surroundings]) {
  grid = field.terrain.grid
  heights = @relief.heights(field)
  skin = wrinkled_skin(field, @splats, @clouds)
  for cell, here in surroundings {
    if here.has_lava() {
      @looks[cell] = look_at(field, skin, heights, grid.cell_at(grid.point_of(cell)))
      if @relief.is_heaped[cell] { @looks[cell].slope += slope_over_heap(field, cell) }
    }
  }
}

// A new heap has to show whole at once. It has changed the ground, so even a plain square is stale.
fn Painter.hurry_heaps(edit self, grid: Grid, edit waits: [Int]) {
  for cell in replace(edit @urgent, []) {
    waits[cell] = 1
    for square in [cell, cell - 1, cell - grid.columns, cell - grid.columns - 1] {
      @is_plain[square] = false
    }
  }
}

// A square is due if its least patient corner's wait has come round in the last `turns` turns.
fn Painter.paint_due_squares(
  edit self,
  field: Field,
  surroundings: [Surroundings],
  waits: [Int],
  turns: Int,
) {
  grid = field.terrain.grid
  for row in 0..grid.rows - 1 {
    for column in 0..grid.columns - 1 {
      cell = row * grid.columns + column
      corners = [cell, cell + 1, cell + grid.columns, cell + grid.columns + 1]
      is_plain = corners.all(corner => surroundings[corner].is_plain())
      if is_plain and @is_plain[cell] { continue }
      wait =
        min(min(waits[corners[0]], waits[corners[1]]), min(waits[corners[2]], waits[corners[3]]))
      if (@turn + row) % wait >= turns { continue }
      @is_plain[cell] = is_plain
      @paint_square(Square { column, row, corners }, surroundings, field.now())
    }
  }
}

// How many turns a square may wait.
fn patience(here: Surroundings, lava: Look) -> Int {
  warmth = if here.has_lava() { lava.warmth } else { 0 }
  is_surf = here.wave > 0 and -surf_depth < here.height < wave_height
  if warmth > 0.13 or (is_surf and here.height > -wave_height) { return 1 }
  if is_surf { return 2 }
  if warmth > 0.03 or (here.firelight > 0.004 and here.cover < 0.9) { return 3 }
  if here.height < wave_height or here.firelight > 0 { 8 } else { longest_wait }
}

// Its corners are the cells to its northwest, northeast, southwest and southeast.
data Square { column: Int, row: Int, corners: [Int; 4] }

fn Painter.paint_square(edit self, square: Square, surroundings: [Surroundings], now: F32) {
  [northwest, northeast, southwest, southeast] = square.corners
  for down in 0..pixels_per_cell {
    south = F32(down) * pixel_size
    west_surroundings = surroundings[northwest] * (1 - south) + surroundings[southwest] * south
    east_surroundings = surroundings[northeast] * (1 - south) + surroundings[southeast] * south
    west_look = @looks[northwest] * (1 - south) + @looks[southwest] * south
    east_look = @looks[northeast] * (1 - south) + @looks[southeast] * south
    for across in 0..pixels_per_cell {
      east = F32(across) * pixel_size
      (x, y) = (square.column * pixels_per_cell + across, square.row * pixels_per_cell + down)
      pixel = y * @ground.width + x
      here = west_surroundings + (east_surroundings - west_surroundings) * east
      dry = if here.has_lava() {
        @lay_lava(x, y, here.cover, west_look + (east_look - west_look) * east)
      } else {
        @ground.colors[pixel]
      }

      color = under_water(dry, here.height, here.wave, @clouds, vec2(F32(x), F32(y)), now)
      lit = color.times(firelight) * smoothstep(0.5, 0.2, here.cover)
        + haze * (1 - here.cover * 0.7)
      put(edit @pixels, pixel, color + lit * here.firelight)
    }
  }
}

// Returns the color of a pixel on or beside the lava, and leaves the lava's rock in the ground.
inline fn Painter.lay_lava(edit self, x: Int, y: Int, cover: F32, lava: Look) -> Rgb {
  pixel = y * @ground.width + x
  shaded_ground = @ground.colors[pixel] * (1 - smoothstep(0, 0.5, cover) * 0.8)
  opacity = smoothstep(0.42, 0.5, cover)
  if opacity == 0 { return shaded_ground }

  shade = pahoehoe.shade(lava, @clouds.texel(x * 7 + y * 3, y * 7 - x * 2), @clouds, @plates)
  if opacity > 0.5 { @ground.colors[pixel] = shade.rock }
  shaded_ground.mix(shade.rock + shade.glow, opacity)
}

inline fn put(edit pixels: [u8], pixel: Int, color: Rgb) {
  pixels[pixel * 4] = to_byte(color.r)
  pixels[pixel * 4 + 1] = to_byte(color.g)
  pixels[pixel * 4 + 2] = to_byte(color.b)
}
