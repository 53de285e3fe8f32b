// Converts between wide records, which have a field for each measurement, such as sales_2023_north,
// and long records, which have a row for each year and region.
//
// Describe the names with `Layout.new`.

pub module

part layout

import ./src/pattern { Cuts, Piece }
