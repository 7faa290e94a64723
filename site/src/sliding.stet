// A finger takes a moment to land, so a button that has only just slid under it takes no tap.
import browser

// That's a second to aim, and a little more, since a tap only counts as the finger lifts.
pub const aiming_time = 1200ms

// The lines of each list that have stayed put. They're kept here, since a screen starts over if
// its rows turn out to have changed after Back.
var settled = Map<Text, List<Text>>()

// `lines` has one for each row of a list, from the top down, which changes if the row's height
// may have. The first `count` rows haven't moved lately.
pub helper steady(list_name: Text, lines: List<Text>) {
  pub live count: Size = matching_count(@settled.get(list_name) else lines, lines)

  task settle {
    restart on list_name, lines

    if @settled.get(list_name) is some(before) and before != lines {
      // If a page that's scrolled gets shorter, what's above the change can slide down too.
      @settled[list_name] = if window.scroll_y > 0.0 { [] } else { lines[..@count] }
      await sleep(aiming_time)
    }

    @settled[list_name] = lines
  }
}

fn matching_count(first: [Text], second: [Text]) -> Size {
  for i, line in first {
    if i == second.size or second[i] != line { return i }
  }

  first.size
}
