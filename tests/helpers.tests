import reshape { Layout, Part, Shape }

// The parts of a name such as sales_2023_north.
pub fn sales_parts(measure: Shape = :text, year: Shape = :digits) -> List<Part> {
  [:field(measure), :literal("_"), :value("year", year), :literal("_"), :value("region", :text)]
}

pub fn sales_layout() -> Layout { Layout.new(sales_parts(), keys: ["store"]) }

// Any part may hold an underscore, so a name with a third underscore is ambiguous.
pub fn loose_layout() -> Layout { Layout.new(sales_parts(year: :text), keys: ["store"]) }
