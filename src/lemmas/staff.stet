// Lemmas about the reporting line.
part of staff

// The line doesn't fork.
proof fn one_at_each_level(staff: Staff, a: Str, b: Str, junior: Str, day: Date, levels: Int) {
  require is_above_by(staff, a, junior, day, levels), is_above_by(staff, b, junior, day, levels)
  claim a == b

  if levels > 0 {
    prove every x: Text {
      every y: Text {
        if is_above_by(staff, x, junior, day, levels - 1)
            and is_above_by(staff, y, junior, day, levels - 1) {
          x == y
        }
      }
    } by {
      one_at_each_level(staff, x, y, junior, day, levels - 1)
    }
  }
}

proof fn next_in_line(
  staff: Staff,
  current: Str,
  junior: Str,
  day: Date,
  levels: Int,
  senior: Str,
) {
  require levels >= 0, is_above_by(staff, current, junior, day, levels)
  claim is_above_by(staff, senior, junior, day, levels + 1)
    == reports_to(staff, current, senior, day)

  prove every x: Text {
    if is_above_by(staff, x, junior, day, levels) { x == current }
  } by {
    one_at_each_level(staff, x, current, junior, day, levels)
  }
}

proof fn line_ends(staff: Staff, top: Str, junior: Str, day: Date, height: Int, levels: Int) {
  require 0 <= height < levels, is_above_by(staff, top, junior, day, height)
  require every manager: Text { not reports_to(staff, top, manager, day) }
  claim every senior: Text { not is_above_by(staff, senior, junior, day, levels) }
  decreases levels

  if levels == height + 1 {
    prove every senior: Text { not is_above_by(staff, senior, junior, day, levels) } by {
      next_in_line(staff, top, junior, day, height, senior)
    }
  } else {
    line_ends(staff, top, junior, day, height, levels - 1)
  }
}

pub proof fn away_keeps_the_line(a: Staff, b: Staff, senior: Str, junior: Str, day: Date) {
  require differ_only_in_away(a, b)
  claim is_in_line(a, senior, junior, day) == is_in_line(b, senior, junior, day)

  prove every levels: Levels {
    is_above_by(a, senior, junior, day, levels.count)
      == is_above_by(b, senior, junior, day, levels.count)
  } by {
    away_keeps_each_level(a, b, senior, junior, day, levels.count)
  }
}

proof fn away_keeps_each_level(
  a: Staff,
  b: Staff,
  senior: Str,
  junior: Str,
  day: Date,
  levels: Int,
) {
  require differ_only_in_away(a, b)
  claim is_above_by(a, senior, junior, day, levels) == is_above_by(b, senior, junior, day, levels)

  if levels > 0 {
    prove every below: Text {
      is_above_by(a, below, junior, day, levels - 1)
        == is_above_by(b, below, junior, day, levels - 1)
    } by {
      away_keeps_each_level(a, b, below, junior, day, levels - 1)
    }
  }
}
