// Says where a matrix's entries lie in a flat list of numbers.

pub data Shape { rows: Size, columns: Size }

Shape is Shown {
  fn text(self) -> Text { "{@rows} by {@columns}" }
}

// Whether the entries of a row, or those of a column, are next to each other.
pub type Order = by_rows | by_columns

// A line is a row if the order is by rows, and otherwise a column. The first line begins at
// `start`, and each of the others begins `stride` entries after the one before it.
pub data Layout {
  rows: Size,
  columns: Size,
  stride: Size,
  start: Size = 0,
  order: Order = :by_rows,
} where stride >= if order == :by_rows { columns } else { rows }

// Rows that follow each other with no gaps.
pub fn Layout.row_major(rows: Size, columns: Size) -> Layout {
  Layout { rows, columns, stride: columns }
}

// Columns that follow each other with no gaps.
pub fn Layout.column_major(rows: Size, columns: Size) -> Layout {
  Layout { rows, columns, stride: rows, order: :by_columns }
}

pub fn Layout.is_empty(self) -> Bool { @rows == 0 or @columns == 0 }

internal fn Layout.line_count(self) -> Size {
  if @order == :by_rows { @rows } else { @columns }
}

internal fn Layout.line_size(self) -> Size {
  if @order == :by_rows { @columns } else { @rows }
}

// Where an entry lies in the list.
pub fn Layout.index(self, row: Size, column: Size) -> Int {
  claim result == @position(row, column)

  match @order {
    :by_rows => @start + row * @stride + column
    :by_columns => @start + column * @stride + row
  }
}

// Whether a list of this size has all of the entries.
pub fn Layout.fits(self, size: Size) -> Bool {
  claim result == (@is_empty() or @position(@rows - 1, @columns - 1) < size)
  claim if result {
    every row in 0..@rows {
      every column in 0..@columns { 0 <= @position(row, column) < size }
    }
  }

  @is_empty() or i128(@line_count() - 1) * @stride + @start + @line_size() <= size
}

// The same entries, with rows for columns.
pub fn Layout.transposed(self) -> Layout {
  claim result.rows == @columns and result.columns == @rows
  claim every row in 0..@rows {
    every column in 0..@columns { result.position(column, row) == @position(row, column) }
  }

  order: Order = if @order == :by_rows { :by_columns } else { :by_rows }
  Layout { ..self, rows: @columns, columns: @rows, order }
}

// The block of `rows` by `columns` entries whose first is at `row` and `column`.
pub fn Layout.block(self, row: Size, column: Size, rows: Size, columns: Size) -> Layout {
  require row + rows <= @rows, column + columns <= @columns
  claim result.rows == rows and result.columns == columns
  claim every i in 0..rows {
    every j in 0..columns { result.position(i, j) == @position(row + i, column + j) }
  }

  // An empty block has no first entry, and the place where one would be can be past any Size.
  start = if rows == 0 or columns == 0 { @start } else { @index(row, column) }
  Layout { ..self, rows, columns, start }
}

// The claims' own definition of where an entry lies.
pub spec fn Layout.position(self, row: Int, column: Int) -> Int {
  (down, across) = if @order == :by_rows { (@stride, 1) } else { (1, @stride) }
  @start + row * down + column * across
}

// Whether this place in the list is one of the layout's entries.
pub spec fn Layout.covers(self, at: Int) -> Bool {
  offset = at - @start
  (lines, line_size) = if @order == :by_rows { (@rows, @columns) } else { (@columns, @rows) }
  offset >= 0 and @stride > 0 and offset / @stride < lines and offset % @stride < line_size
}

// A place is covered only if it's an entry's position, so that a claim can't excuse too much.
pub proof fn covers_only_entries(layout: Layout, at: Int) {
  claim if layout.covers(at) {
    any row in 0..layout.rows {
      any column in 0..layout.columns { layout.position(row, column) == at }
    }
  }

  if layout.covers(at) {
    (line, place) = ((at - layout.start) / layout.stride, (at - layout.start) % layout.stride)
    (row, column) = if layout.order == :by_rows { (line, place) } else { (place, line) }
    prove layout.position(row, column) == at
  }
}
