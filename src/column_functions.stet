// The built-in functions that take a column of a table.
import ./feeds { Direction }
import ./operations { Operation }
import ./sheet { Sheet }

pub type Arguments =
  | whole_column           // `sum(ducts.flow)`
  | own_column(Direction)  // `upstream(length)`, in a calculated column
  | need_and_columns       // `pick(need, stock.d)` or `pick(need, stock.d, stock.weight)`

// `operation` combines the cells into a total. A pick's totals are its columns' largest cells.
pub table ColumnFunction | takes: Arguments         | operation: Operation {
  sum                    | :whole_column            | :add
  min                    | :whole_column            | :min
  max                    | :whole_column            | :max
  upstream               | :own_column(:upstream)   | :add
  downstream             | :own_column(:downstream) | :add
  pick                   | :need_and_columns        | :max
}

// Ends the sentence "This is a whole column, which only …".
pub const whole_column_takers =
  "the built-in `sum`, `min` and `max` take, and `pick` after its need"

// Returns the function that `name` means in this worksheet. The worksheet's own definitions win.
// If it has no table, these are ordinary names, so a stray `pick` or `sum` is reported as
// undefined.
pub fn find(sheet: Sheet, name: Str) -> ColumnFunction? {
  function = try ColumnFunction.from_name(name)
  if sheet.tables.is_empty() or sheet.definitions.has(name) { none } else { function }
}

// Tells someone who has misused it what it takes.
pub fn ColumnFunction.usage(self) -> Text {
  match @takes {
    :whole_column => "`{@name}` takes one whole column, as in `{@name}(TABLE.COLUMN)`"
    :own_column(_) =>
      "`{@name}` is only for a calculated column, and takes the name of a column of its table"
    :need_and_columns => "`{@name}` takes a need and then one or two whole columns, as in `{@name}(NEED, TABLE.COLUMN)`"
  }
}
