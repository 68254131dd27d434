// Chooses where screens end.

// A blank row has no text.
pub data Row { text: Text }

// A screen shows rows[start..end].
pub data Page { start: Size, end: Size }

pub fn paginate(rows: [Row], capacity: Size) -> List<Page> {
  require capacity >= 1
  claim terminates
  claim every page in result {
    page.start < page.end <= min(page.start + capacity, rows.size)
  }

  // Every row with text is on exactly one screen, in order.
  claim every at in 1..result.size { result[at - 1].end <= result[at].start }
  claim every at, row in rows {
    row.text.is_empty() or any page in result { page.start <= at < page.end }
  }

  var pages = List<Page>(), start = 0
  while start < rows.size {
    if rows[start].text.is_empty() {
      start += 1
    } else {
      end = min(start + capacity, rows.size)
      pages.push(Page { start, end })
      start = end
    }
  }

  pages
}
