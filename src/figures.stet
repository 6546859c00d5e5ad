// The figures that a table comes to, however it's read.
import ./amount { Amount }

// What's drawn as one awning and its shadow: the sum of `row_count` of the table's rows.
pub data Stall { name: Text, before: Amount, after: Amount, row_count: Size = 1 }

pub fn Stall.loss(self) -> Amount {
  if @after < @before { @before - @after } else { 0 }
}

pub fn Stall.grew(self) -> Bool { @after > @before }

pub data Figures {
  stalls: List<Stall>,
  headings: (Text, Text) = ("before", "after"),  // Those of the two columns of amounts.
  export_rows: Size? = none,  // How many rows the export had, whether or not they counted.
}
