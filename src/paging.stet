// The desk shows a few lines at a time, whether they fit, are near or are lookalikes.

const lines_per_page = 4

// The lines from `start` up to `end` are on this page. Pages are numbered from 1, and there's one
// even if there are no lines.
pub data Page { number: Size, page_count: Size, start: Size, end: Size }

// A page that isn't there gives the nearest.
pub fn Page.new(line_count: Size, wanted: Int) -> Page {
  page_count = max(1, line_count.ceil_div(lines_per_page))
  number = wanted.clamp(1, page_count)
  start = (number - 1) * lines_per_page
  Page { number, page_count, start, end: min(start + lines_per_page, line_count) }
}

pub fn Page.positions(self) -> List<Int> { List.filled_by(@end - @start, i => @start + i) }

// The pages share out `all`, and have no other lines.
pub spec fn is_page_of<Line: Equal>(
  shown: [Line],
  all: [Line],
  wanted: Int,
  number: Int,
  page_count: Int,
) -> Bool {
  page_count == max(1, all.size.ceil_div(lines_per_page))
    and number == wanted.clamp(1, page_count)
    and shown == all[(number - 1) * lines_per_page..min(number * lines_per_page, all.size)]
}
