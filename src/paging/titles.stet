// Moves a screen's end to keep a title with the first line of its text.
part of paging

// If the screen would part a title from its text, the title moves to the next, or its text joins
// it.
fn with_titles_kept(lines: [ScreenLine], page: Page, capacity: Size) -> Page {
  proved require capacity >= 1
    and are_placed(lines, capacity)
    and may_start_screen(lines, page.start, capacity)
  proved require is_in_bounds(lines, page, capacity) and keeps_rules(lines, page, capacity)
  proved require is_ready_for_titles(lines, page, capacity)
  claim terminates
  claim result.start == page.start and is_in_bounds(lines, result, capacity)
  claim keeps_rules(lines, result, capacity)
  claim keeps_title(lines, result, capacity)

  start = page.start
  proof short_by_size(lines, start, capacity)
  var end = page.end
  while kept_with_title(lines, start, end, capacity) is some(kept) {
    invariant end == page.end or is_good_end(lines, start, end, capacity)
    invariant end == page.end or end == lines.size or is_last_clean_end(lines, start, end, capacity)
    decreases lines.size - end

    if kept.start > start { return Page { ..page, end: kept.start } }

    // The title is at the top already, so the long warning that wanted a new screen starts here.
    end = best_end(lines, kept.end, find_full_end(lines, start, capacity), capacity)
    prove not divides_short_warning(lines, end, capacity) by {
      if divides_short_warning(lines, end, capacity) {
        short_warning_can_move(lines, kept.end, end, capacity)
      }
    }
  }

  Page { ..page, end }
}

// If ending the screen before lines[end] would part a title from its text, these lines have to
// share a screen instead. It's none if they don't fit on one.
fn kept_with_title(lines: [ScreenLine], start: Size, end: Size, capacity: Size) -> Run? {
  proved require start < end <= lines.size and are_placed(lines, capacity)
  claim terminates
  claim if result is none { keeps_title(lines, Page { start, end }, capacity) }
  claim if result is some(kept) {
    parts_title(lines, start, end)
      and start <= kept.start < end
      and text_start(lines, end)
        < kept.end
        <= min(full_end(lines, kept.start, capacity), lines.size)
      and may_end(lines, kept.end, capacity)
      and (kept.start == start or may_move_from(lines, start, kept.start, capacity))
      and is_unbroken(lines, kept.start, kept.end, capacity)
  }

  title = try title_above(lines, start, end)
  text = end + try lines[end..].find_where(line => not line.is_title and not line.text.is_empty())
  prove text == text_start(lines, end)
  proof title_is_shared(lines, end)

  top = screen_top_for(lines, start, title, capacity)
  bottom = next_allowed_end(lines, text + 1, capacity)
  if bottom <= find_full_end(lines, top, capacity) { Run { start: top, end: bottom } } else { none }
}

// The first line of the title that lines[at] comes after, with only blank lines between. It's none
// if that's above lines[start], as the title has been parted already.
fn title_above(lines: [ScreenLine], start: Size, at: Size) -> Size? {
  require at <= lines.size
  claim (result is not none) == (start <= title_start(lines, at) < at)
  claim if result is some(top) { top == title_start(lines, at) }

  var top: Size? = none
  for above in reverse 0..at {
    invariant if top is some(title) { start <= title < at }
    invariant title_start(lines, at)
      == if title_start(lines, above) < above { title_start(lines, above) } else { top else at }

    if lines[above].is_title {
      if above < start { return none }
      top = above
    } else if not lines[above].text.is_empty() {
      break
    }
  }

  top
}

// The first line that has to move with the title at lines[title]. That may be in a warning, which
// may have a heading or a title of its own.
fn screen_top_for(lines: [ScreenLine], start: Size, title: Size, capacity: Size) -> Size {
  proved require start <= title < lines.size and are_placed(lines, capacity)
  proved require is_paragraph_start(lines, title) and text_start(lines, title) < lines.size
  claim terminates
  claim start <= result <= title
  claim result == start or may_move_from(lines, start, result, capacity)
  claim is_unbroken(lines, result, title + 1, capacity)

  var top = title
  while top > start {
    invariant is_unbroken(lines, max(top, start), title + 1, capacity)
    decreases top

    proof title_is_shared(lines, top)
    top = held_together(lines, top, capacity)?.start
      else title_above(lines, start, top)
      else return top
  }

  start
}

fn next_allowed_end(lines: [ScreenLine], earliest: Size, capacity: Size) -> Size {
  proved require 0 < earliest <= lines.size and are_placed(lines, capacity)
  claim terminates
  claim earliest <= result <= lines.size and may_end(lines, result, capacity)
  claim every at in earliest..result { not may_end(lines, at, capacity) }

  var end = earliest
  while held_together(lines, end, capacity) is some(run) {
    decreases lines.size - end

    end = run.end
  }

  end
}

// This is none if a screen may end before lines[at]. Otherwise it's some of the lines on either
// side that a table or a warning holds together.
fn held_together(lines: [ScreenLine], at: Size, capacity: Size) -> Run? {
  proved require 0 < at <= lines.size and are_placed(lines, capacity)
  claim (result is none) == may_end(lines, at, capacity)
  claim if result is some(run) {
    run.start < at < run.end <= lines.size
      and is_paragraph_start(lines, run.start)
      and every inside in run.start + 1..run.end { not may_end(lines, inside, capacity) }
  }

  if at == lines.size { return none }

  match divided_at(lines, at, capacity) {
    :nothing => none
    :warning | :warning_paragraph => short_warning(lines, at, capacity)
    :heading_and_row | :table_row => Run { start: at - 1, end: at + 1 }
  }
}
