// A statement's cost multiplies with each group that has a guarantee and competes for the same
// work, so only a few of those may have an offer in one district at one minute.
import sql { Row }
import ./records { District, Label }
import ./times { Minute, Span }

const max_groups = 4

// When and where an offer of such a group runs.
pub data Slot is Row {
  exclusive_group: Label,
  districts: List<District>,  // Empty if it's for the whole city.
  starts_at: Minute,
  ends_at: Minute,
}

pub fn Slot.span(self) -> Span { Span { start: @starts_at, end: @ends_at } }

// Where a slot starts, with a step of 1, or ends, with -1.
data Edge { at: Minute, step: Int, group: Str, is_arriving: Bool }

fn Slot.edges(self, is_arriving: Bool) -> [Edge; 2] {
  start = Edge { at: @starts_at, step: 1, group: @exclusive_group, is_arriving }
  [start, Edge { ..start, at: @ends_at, step: -1 }]
}

// If the slots that are `arriving` for `group` bring it to a district and minute with no room for
// it, returns the groups that would then be there. There's room wherever it's already `present`.
pub fn find_crowd(group: Str, arriving: [Slot], present: [Slot]) -> List<Text>? {
  var citywide = List<Edge>(), local = Map<District, List<Edge>>()
  for (slots, is_arriving) in [(arriving, true), (present, false)] {
    for slot in slots {
      edges = slot.edges(is_arriving)
      if slot.districts.is_empty() { citywide.extend(edges) }
      for district in slot.districts { local.get_or_insert(district, []).extend(edges) }
    }
  }

  for _, edges in local {
    if find_crowd_in_district(group, citywide, edges) is some(crowd) { return crowd }
  }

  // This stands for the districts that no offer names, including any that are listed later.
  find_crowd_in_district(group, citywide, [])
}

fn find_crowd_in_district(group: Str, citywide: [Edge], local: [Edge]) -> List<Text>? {
  var edges = citywide + local
  edges.sort_by_int(edge => Int(edge.at))

  // These count the slots that are running.
  var arriving = 0, present = Map<Text, Int>()
  for together in edges.chunks_by(edge => edge.at) {
    for edge in together {
      if edge.is_arriving {
        arriving += edge.step
      } else {
        present.get_or_insert(edge.group, 0) += edge.step
      }
    }

    present.retain((_, count) => count > 0)
    if arriving > 0 and not present.has(group) and present.size >= max_groups {
      return (present.keys() + [Text(group)]).sorted()
    }
  }

  none
}
