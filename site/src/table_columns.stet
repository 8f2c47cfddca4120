import extra/data_table

// A column of figures that its table draws for itself, and that can't be sorted or filtered by.
pub fn figure_column(field: Str, label: Str) -> data_table.Column {
  data_table.column(field, label, numeric: true, has_data: false)
}
