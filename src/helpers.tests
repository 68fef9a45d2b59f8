import colors
import ./previewing { Preview }
import ./reading
import ./sheet { Sheet, Wash }

// Each of these is a line for a sheet. A test can follow it with a granulation, or with `unowned`.
pub const lapis = "paint lapis over-white #2440a8 over-black #0a1238"
pub const madder = "paint madder over-white #c42a52 over-black #1e050b"
pub const weld = "paint weld over-white #f7cf27 over-black #3a3008"
pub const sienna = "paint sienna over-white #a8481c over-black #2a1006"
pub const malachite = "paint malachite over-white #2f9a78 over-black #124232"
pub const cobalt = "paint cobalt over-white #1fa8d8 over-black #0b3448"
pub const ink = "paint ink over-white #101010 over-black #101010"

pub const lapis_over_white = colors.rgb(0x24, 0x40, 0xa8)
pub const lapis_over_black = colors.rgb(0x0a, 0x12, 0x38)

pub fn preview_of(text: Str) -> Preview { previewing.preview(reading.read_sheet(text)) }

// One wash of ink on white paper. Other entries can follow the wash's words.
pub fn ink_study(width: Int, height: Int, wash: Str) -> Sheet {
  reading.read_sheet("paper {width} {height} white\n{ink}\nwash ink {wash}")
}

pub fn washes_in(sheet: Sheet) -> List<Wash> {
  sheet.steps.filter_map(step => if step is :wash(wash) { wash } else { none })
}
