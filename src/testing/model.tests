// The slow model's screens. It groups the lines that belong together, and then places each group.
import ../layout { Display, Misfit, Screen }
import ../paging { ScreenLine }
import ./model_text { model_lines, model_table }
import ./written { Written }

pub fn model(notice: [Written], display: Display) -> List<Screen> {
  capacity = display.height - 1
  groups = group_headings(group_warnings(model_blocks(notice, display), capacity), capacity)
  model_screens(group_titles(groups, capacity), display) catch _ { model_screens(groups, display) }
}

// Lines that are placed together. If they begin below a heading, `heading` has that heading's
// lines, and `heading_number` its paragraph's number.
data Group {
  lines: List<ScreenLine>,
  heading_number: Int? = none,
  heading: List<ScreenLine> = [],
  is_prose: Bool = false,
  ends_with_heading: Bool = false,
  starts_screen: Bool = false,
}

// There's a group for each line of the source.
fn model_blocks(notice: [Written], display: Display) -> List<Group> {
  var blocks = List<Group>()
  for run in notice.chunks_by(written => written.cells.is_empty()) {
    first = blocks.size
    is_prose = run[0].cells.is_empty()
    texts = if is_prose { [] } else { model_table(run, first + 1, display) }
    for at in first..first + run.size {
      own = if is_prose { model_lines(notice[at], at + 1, display) } else { texts[at - first] }
      warning_paragraph = if model_is_warning(notice, at) { some(at + 1) } else { none }
      lines =
        own.map(text => ScreenLine { text, warning_paragraph, is_title: notice[at].is_title() })
      if is_prose or at == first {
        blocks.push(Group { lines, is_prose, ends_with_heading: not is_prose })
      } else {
        blocks.push(Group { lines, heading_number: first + 1, heading: blocks[first].lines })
      }
    }
  }

  blocks
}

// A marked line is in a warning if the marked lines around it have text both ways.
fn model_is_warning(notice: [Written], at: Int) -> Bool {
  [notice[..at + 1].reversed(), copy notice[at..]].all(lines => {
    nearest = lines.first_where(written => not written.has_mark() or not written.is_blank())
    nearest is some(written) and written.has_mark()
  })
}

// A warning that fits on a screen is one group, and a longer one starts a screen.
fn group_warnings(blocks: [Group], capacity: Int) -> List<Group> {
  var groups = List<Group>()
  for run in blocks.chunks_by(block => block.lines[0].is_warning()) {
    lines = run.flat_map(block => block.lines)
    if lines[0].is_warning() and lines.size <= capacity {
      groups.push(Group {
        lines,
        heading_number: run[0].heading_number,
        heading: if run[0].heading.size + lines.size <= capacity { run[0].heading } else { [] },
        ends_with_heading: run[run.size - 1].ends_with_heading,
      })
    } else {
      groups.push(Group { ..run[0], starts_screen: lines[0].is_warning() })
      groups.extend(run[1..])
    }
  }

  groups
}

// A heading's group takes in the one below it, if a screen has room for both.
fn group_headings(loose: [Group], capacity: Int) -> List<Group> {
  var groups = List<Group>()
  for group in loose {
    if edit groups.last() is some(above)
        and above.ends_with_heading
        and group.heading_number is not none
        and above.heading.size + above.lines.size + group.lines.size <= capacity {
      above.lines.extend(group.lines)
      above.ends_with_heading = group.ends_with_heading
      above.starts_screen = above.starts_screen or group.starts_screen
    } else {
      groups.push(group)
    }
  }

  groups
}

fn Group.ends_with_title(self) -> Bool {
  @lines.last_where(line => not line.text.is_empty())?.is_title == true
}

fn Group.has_text(self) -> Bool {
  @lines.any(line => not line.is_title and not line.text.is_empty())
}

// A title's group takes in all down to the next one with text, if a screen has room for them. A
// paragraph only needs room for its first line, unless it's in a warning that fits on a screen.
fn group_titles(loose: [Group], capacity: Int) -> List<Group> {
  var groups = List<Group>(), title_at: Int? = none
  for group in loose {
    groups.push(group)
    if group.has_text() and title_at.take() is some(first) {
      title = groups[first..groups.size - 1].flat_map(above => above.lines)
      needed = if group.is_prose { 1 } else { group.lines.size }
      if groups[first].heading.size + title.size + needed <= capacity {
        taken = if group.lines[0].is_warning() { group.lines.size } else { needed }
        together = Group {
          ..groups[first],
          lines: title + group.lines[..taken],
          is_prose: false,
          starts_screen: groups[first..].any(member => member.starts_screen),
        }

        groups.truncate(first)
        groups.push(together)
        if taken < group.lines.size { groups.push(Group { ..group, lines: group.lines[taken..] }) }
      }
    }

    if title_at is none and group.ends_with_title() { title_at = groups.size - 1 }
  }

  groups
}

fn model_screens(groups: [Group], display: Display) -> List<Screen> {
  capacity = display.height - 1
  var screens = List<Screen>(), without_heading: Int? = none
  for group in groups {
    if group.is_prose and not group.lines[0].is_warning() {
      for line in group.lines { place(edit screens, [line], capacity) }
      continue
    }

    needs_screen = group.starts_screen
      or (screens.last()?.size else capacity) + group.lines.size > capacity
      or (group.heading_number is not none and group.heading_number == without_heading)
    if needs_screen and edit screens.last() is some(screen) {
      screen.grow_to(capacity, ScreenLine { text: "" })
    }

    place(
      edit screens,
      if needs_screen { group.heading + group.lines } else { group.lines },
      capacity,
    )
    without_heading = if group.heading.is_empty() { group.heading_number } else { none }
  }

  total = screens.size
  for at, edit screen in screens {
    number = "{at + 1}/{total}"
    if number.size > display.width { fail Misfit.screen_number(number) }
    screen.grow_to(capacity, ScreenLine { text: "" })
    screen.push(ScreenLine { text: number.pad_start((display.width + number.size) / 2) })
  }

  screens
}

// Adds lines that go on one screen if they can.
fn place(edit screens: List<Screen>, lines: [ScreenLine], capacity: Int) {
  var needs_screen = (screens.last()?.size else capacity) + lines.size > capacity
  for line in lines {
    if needs_screen and line.text.is_empty() { continue }
    if needs_screen { screens.push([]) }
    edit screen = screens[screens.size - 1]
    screen.push(line)
    needs_screen = screen.size == capacity
  }
}
