// For a table that has all its rows in one list. Drawing a long one whole would make the page slow,
// so it scrolls, and only the rows in view are drawn.
import extra/data_table

pub const one_page = data_table.Query { page_size: 150 }

pub fn fits_one_page(row_count: Size) -> Bool { row_count <= one_page.page_size }
