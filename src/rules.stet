// What each rule in `State.rules` means. These compare the register before a change and after it.
import ./register { Register }
import ./roles { Role }

pub fn judges_as_self(before: Register, after: Register, user_id: Str, rank: Int) -> Bool {
  after.judgments.all_changes(before.judgments, (key, _, judgment) => {
    key.2 == user_id
      and (judgment is none or judgment?.reviewer_id == user_id)
      and rank >= Role.reviewer.rank()
  })
}

pub fn designs_as_designer(before: Register, after: Register, rank: Int) -> Bool {
  is_designer = rank >= Role.designer.rank()
  after.colors.all_changes(before.colors, (_, _, _) => is_designer)
    and after.charts.all_changes(before.charts, (_, _, _) => is_designer)
}

pub fn charts_list_real_colors(before: Register, after: Register) -> Bool {
  after.charts.all_new_values(
    before.charts,
    chart => chart.color_ids,
    ids => ids.all(id => after.colors.has(id)),
  )
}

pub fn keeps_used_colors(before: Register, after: Register) -> Bool {
  after.colors.all_changes(
    before.colors,
    (id, _, color) => color is not none or not after.uses_color(id),
  )
}
