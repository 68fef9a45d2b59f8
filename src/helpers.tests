import ./previewing { Preview }
import ./reading
import ./sheet { Sheet, Wash }

pub fn preview_of(text: Str) -> Preview { previewing.preview(reading.read_sheet(text)) }

pub fn washes_in(sheet: Sheet) -> List<Wash> {
  sheet.steps.filter_map(step => if step is :wash(wash) { wash } else { none })
}
