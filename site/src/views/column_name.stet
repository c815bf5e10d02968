import extra/data_table { Column }

// On a narrow screen a table's rows become cards, which have no header. So each cell under a card's
// title starts with this.
pub view ColumnName(columns: [Column], field: Str) {
  index = columns.find_where(it => it.field == field) else return

  if index > 0 and not columns[index].is_actions {
    <span class="column-name narrow-only muted">"{columns[index].label} "</span>
  }
}
