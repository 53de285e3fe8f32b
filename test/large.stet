// Takes large inputs of several kinds long and then wide again, and says how long each way took.
import reshape { Layout, Part, Record, Shape }
import reshape/combine
import /timing/round_trip { WrongAnswer, time_round_trip }

const yearly: List<Part> = [:field(:text), :literal("_"), :value("year", :digits)]

fn regional(region: Shape) -> List<Part> { yearly + [:literal("_"), :value("region", region)] }

fn sales_layout(region: Shape) -> Layout { Layout.new(regional(region), keys: ["store"]) }

fn sales(store_count: Int, regions: [Text]) -> List<Record> {
  List.filled_by(store_count, store => {
    var record = Record()
    record["store"] = "{store}"
    for year in 2015..2025 {
      for region in regions {
        record["sales_{year}_{region}"] = "{store + year}"
        record["returns_{year}_{region}"] = ""
      }
    }

    record
  })
}

fn with_staff(take records: List<Record>) -> List<Record> {
  for edit record in records {
    for year in 2015..2025 { record["staff_{year}"] = "4" }
  }

  records
}

fn main() {
  layout = sales_layout(:text)
  regions: List<Text> = ["north", "south", "east", "west", "center"]
  _ = time_round_trip("a million cells", layout, sales(10_000, regions))

  mixed = Layout.with_forms([regional(:text), yearly], keys: ["store"])
  _ = time_round_trip("a million cells in two forms", mixed, with_staff(sales(9_000, regions)))

  labeled = Layout.with_forms([regional(:text), yearly], keys: ["store"], total_label: "all")
  _ = time_round_trip("a million cells with a label", labeled, with_staff(sales(9_000, regions)))

  counties = List.filled_by(5_000, n => "county{n}")
  _ = time_round_trip("100,000 names", sales_layout(:one_of(counties)), sales(1, counties))

  long_names = ["7".repeat(5_000) + "x", "1_".repeat(2_500)]
  _ = time_round_trip("names of 5,000 characters", layout, sales(1, long_names))

  row: Record =
    Map.of_pairs([("store", "A"), ("year", "2023"), ("region", "north"), ("sales", "0.01")])
  total = layout.to_wide_combining(List.filled(200_000, row), combine.sum)
  if total.records[0]["sales_2023_north"] != "2000.00" {
    fail WrongAnswer { case: "a crowded cell" }
  }
}
